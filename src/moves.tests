// The team writes pages and moves bundles at random on the real server. Each save adds a line that
// no other has, so that whatever visitors read can be traced to the bundle that it was typed in.
import calls { CallErrorKind }
import random
import sim
import server/scenarios { TestClient, anonymous, wait }
import ../share/page_text { Block }
import ./account { signed_in }
import ./bundles
import ./changes
import ./editor
import ./main { play }
import ./page { Content }
import ./preview
import ./releases
import ./renames { starts_as }
import ./team { accepts, seen }
import ./website
import ./website { Screen }

type Pick = Int where 0 <= it <= 2
type Hour = Int where 1 <= it <= 6

table Place | address: Str {
  home      | "/"
  sale      | "/sale"
  shop      | "/shop"
  terms     | "/sale/terms"
}

// A site starts out with the first.
table Name | host: Str {
  app      | "app.example"
  acme     | "acme.example"
  beans    | "beans.example"
}

// A second pick is a bundle that goes together with the first.
type Move =
  | write(Pick, Place)
  | link(Pick, Place, Place)
  | link_by_name(Pick, Place, Name, Place)
  | retype(Pick, Place)
  | copy_page(Pick, Place, Place)
  | remove(Pick, Place)
  | discard(Pick, Place)
  | vouch(Pick, Place)
  | schedule(Pick, Pick?, Hour)
  | release(Pick, Pick?)
  | cancel(Pick, Pick?)
  | delete(Pick)
  | replace_if_live(Pick)
  | rename(Name)
  | pass_an_hour

// `link` is the address that the line links to, at `host` if it's written in full. `saved_under` is
// the name that the site had when its page was last saved.
data Line { text: Text, link: Text? = none, host: Name? = none, saved_under: Name? = none }

// `first_save` tells a change from any other, and `needs` is that of the one that it builds on.
data ModelChange { first_save: Int, needs: Int? = none, lines: List<Line>? }
data ModelBundle { aim: Moment, time: Moment? = none, pages: Map<Place, ModelChange> = Map() }

// A plain model of the rules in NOTES.md. Each method that makes a move says whether it's accepted.
data Model { all: Map<Text, ModelBundle> = Map(), now: Moment, name: Name = :app }

fn Model.is_live(self, id: Text) -> Bool { @all.get(id)?.time is some(time) and time <= @now }

// The version of a page at a moment, and when that goes live.
fn Model.version(self, place: Place, moment: Moment) -> (Moment, ModelChange)? {
  versions = @all.values().filter_map(it => some((try it.time, copy try it.pages.get(place))))
  versions.filter(it => it.0 <= moment).max_by(it => it.0)
}

// A page's lines, with just the links that are internal.
fn Model.lines(self, place: Place, moment: Moment) -> List<Line>? {
  (try (try @version(place, moment)).1.lines).map(line => {
    is_internal = line.host is none or line.host == @name or line.host == line.saved_under
    Line { text: line.text, link: if is_internal { line.link } else { none } }
  })
}

fn Model.version_for(self, id: Text, place: Place) -> (Moment, ModelChange)? {
  one = try @all.get(id)
  found = try @version(place, one.time else max(@now, one.aim))
  if found.1.lines is none { none } else { found }
}

fn Model.is_in_order(self) -> Bool {
  for id, one in @all {
    time = one.time else continue
    for place, change in one.pages {
      rivals = @all.filter((key, it) => key != id and it.pages.has(place)).values()
      if rivals.any(it => it.time == time) { return false }
      needed = change.needs else continue
      source = @all.values().first_where(it => it.pages.any((_, page) => page.first_save == needed))
      if not (source?.time is some(sooner) and sooner < time) { return false }
    }
  }

  true
}

// Each link that leads nowhere, now or at some later release.
fn Model.broken_links(self) -> Set<(Text, Text)> {
  var broken = Set<(Text, Text)>()
  for _, one in @all {
    moment = max(@now, one.time else @now)
    pages = Map.of(Place.all, place => (Text(place.address), @lines(place, moment)))
    for from, lines in pages {
      for line in lines else [] {
        if line.link is some(to) and pages[to] is none { broken.add((from, to)) }
      }
    }
  }

  broken
}

fn Model.attempt(edit self, ids: [Text], make_move: fn(edit ModelBundle) -> Bool) -> Bool {
  var next = copy self
  for id in ids {
    edit one = next.all.get(id) else panic("it was started")
    if @is_live(id) or not make_move(edit one) { return false }
  }

  if not next.is_in_order() or not next.broken_links().is_empty() { return false }
  @all = next.all
  true
}

fn Model.write(edit self, id: Text, place: Place, save: Int, line: Line, keeps_rest: Bool) -> Bool {
  var fresh = ModelChange { first_save: save, lines: [] }
  if @version_for(id, place) is some((time, source)) {
    fresh.lines = source.lines
    if time > @now { fresh.needs = source.first_save }
  } else {
    // A new page is added empty, and stays even if its first words are refused.
    _ = @attempt([id], one => one.pages.get_or_insert(place, fresh).lines is not none)
  }

  name = copy @name
  @attempt([id], one => {
    edit lines = one.pages.get_or_insert(place, fresh).lines else return false
    if not keeps_rest { lines.clear() }
    lines.push(line)
    for edit saved in lines { saved.saved_under = name }
    true
  })
}

fn Model.copy_page(edit self, id: Text, from: Place, to: Place, save: Int) -> Bool {
  original = if @all[id].pages.get(from) is some(own) {
    copy own
  } else {
    (time, found) = @version_for(id, from) else return false
    ModelChange { ..found, needs: if time > @now { found.first_save } else { none } }
  }

  lines = (original.lines else return false).map(line => Line { ..line, saved_under: @name })
  is_public = @lines(from, @now).map(all => all.map(it => it.text)) == lines.map(it => it.text)
  made = ModelChange {
    first_save: save,
    needs: if is_public { none } else { original.needs },
    lines,
  }

  @version_for(id, to) is none and @attempt([id], one => {
    if one.pages.has(to) { return false }
    one.pages[to] = made
    true
  })
}

fn Model.remove(edit self, id: Text, place: Place) -> Bool {
  @version_for(id, place) is not none and @attempt([id], one => {
    if one.pages.has(place) { return false }
    one.pages[place] = ModelChange { first_save: -1, lines: none }
    true
  })
}

fn Model.set_time(edit self, ids: [Text], time: Moment?) -> Bool {
  if time is some(at) and at < @now { return false }
  @attempt(ids, one => {
    was = replace(edit one.time, time)
    if time is none { was is not none } else { not one.pages.is_empty() }
  })
}

fn Model.rename(edit self, name: Name) -> Bool {
  if not Model { ..self, name }.broken_links().is_empty() { return false }
  @name = name
  true
}

// `typed_in` has the id of each save's bundle.
data Run {
  pat: TestClient,
  start: Moment,
  model: Model,
  ids: List<Text> = [],
  typed_in: List<Text> = [],
}

fn Run.start_bundle(edit self, hour: Int) -> Text {
  aim = @start + 1h * hour
  id = team.start_bundle(@pat, "A bundle", aiming_for: aim)
  @model.all[id] = ModelBundle { aim }
  id
}

// A random move may also be one that's forbidden, or be about something that isn't there.
const refusals: List<CallErrorKind> = [:invalid, :forbidden, :not_found]

fn add_line(pat: TestClient, id: Str, address: Str, line: Line, keeps_rest: Bool) {
  origin = if line.host is some(name) { "https://{name.host}" } else { "" }
  typed = if line.link is some(to) { "[{line.text}]({origin}{to})" } else { line.text }
  if pat.send(Server.editor.open(id, address)) fails _ {
    return team.add_page(pat, id, address, "A page", typed)
  }

  was = pat.send(Server.editor.open(id, address)).content
  body = if keeps_rest { "{was.body}\n{typed}" } else { typed }
  team.edit_page(pat, id, address, Content { ..was, body })
}

fn Run.write(
  edit self,
  i: Pick,
  place: Place,
  to: Place?,
  keeps_rest: Bool,
  host: Name? = none,
) -> (Bool, Bool) {
  save = @typed_in.size
  @typed_in.push(@ids[i])
  line = Line { text: "{save}", link: to.map(it => Text(it.address)), host }
  is_accepted = accepts(refusals, () => add_line(@pat, @ids[i], place.address, line, keeps_rest))
  (is_accepted, @model.write(@ids[i], place, save, line, keeps_rest))
}

// Returns whether the server accepted the move, and whether the model did.
fn Run.make(edit self, move: Move) -> (Bool, Bool) {
  pat = copy @pat
  @model.now = Clock.now()
  match move {
    :write(i, place) => @write(i, place, none, keeps_rest: true)
    :link(i, place, to) => @write(i, place, to, keeps_rest: true)
    :link_by_name(i, place, name, to) => @write(i, place, to, keeps_rest: true, host: name)
    :retype(i, place) => @write(i, place, none, keeps_rest: false)
    :copy_page(i, from, to) => {
      @typed_in.push(@ids[i])
      is_accepted = accepts(refusals, () => team.copy_page(pat, @ids[i], from.address, to.address))
      (is_accepted, @model.copy_page(@ids[i], from, to, @typed_in.size - 1))
    }
    :remove(i, place) => {
      is_accepted =
        accepts(refusals, () => pat.send(Server.changes.remove_page(@ids[i], place.address)))
      (is_accepted, @model.remove(@ids[i], place))
    }
    :discard(i, place) => {
      is_accepted = accepts(refusals, () => team.discard(pat, @ids[i], place.address))
      (is_accepted, @model.attempt([@ids[i]], one => one.pages.swap_remove(place) is not none))
    }
    :vouch(i, place) => {
      is_accepted =
        accepts(refusals, () => pat.send(Server.changes.accept_base(@ids[i], place.address, none)))
      (is_accepted, @model.attempt([@ids[i]], one => one.pages.has(place)))
    }
    :schedule(i, j, hour) => @set_time(i, j, :at(@start + 1h * hour))
    :release(i, j) => @set_time(i, j, :now)
    :cancel(i, j) => @set_time(i, j, :canceled)
    :delete(i) => {
      is_accepted = accepts(refusals, () => pat.send(Server.bundles.delete(seen(pat, @ids[i]))))
      if @model.all.get(@ids[i])?.time is not none { return (is_accepted, false) }
      _ = @model.all.swap_remove(@ids[i])
      @ids[i] = @start_bundle(5)
      (is_accepted, true)
    }
    :replace_if_live(i) => {
      if @model.is_live(@ids[i]) { @ids[i] = @start_bundle(5) }
      (true, true)
    }
    :rename(name) => {
      has_started = starts_as(name.host)
      if not has_started { expect starts_as(@model.name.host) }
      (has_started, @model.rename(name))
    }
    :pass_an_hour => {
      wait(1h)
      (true, true)
    }
  }
}

fn Run.set_time(edit self, first: Pick, second: Pick?, timing: releases.Timing) -> (Bool, Bool) {
  ids = Set.of([first, second else first]).keys().map(i => copy @ids[i])
  (one, others) = (seen(@pat, ids[0]), ids[1..].map(id => seen(@pat, id).value))
  dialog = @pat.send(Server.releases.foresee(ids, timing))
  (is_accepted, time): (Bool, Moment?) = match timing {
    :at(at) => (accepts(refusals, () => @pat.send(Server.releases.schedule(one, others, at))), at)
    :now =>
      (accepts(refusals, () => @pat.send(Server.releases.release_now(one, others))), @model.now)
    :canceled => (accepts(refusals, () => @pat.send(Server.releases.cancel(one, others))), none)
  }

  // The publisher's dialog named just what would break. It takes a time that has passed for now.
  var moved = copy @model
  for id in ids { moved.all[id].time = time.map(at => max(at, moved.now)) }
  if not ids.any(id => @model.is_live(id)) {
    expect (dialog.clashes.is_empty() and dialog.broken_ties.is_empty()) == moved.is_in_order()

    // If two bundles clash, there's no saying which one's links would count.
    named = Set.of(dialog.problems.map(it => (it.from, it.to)))
    expect named == moved.broken_links() or not dialog.clashes.is_empty()
  }

  wait(1s)
  (is_accepted, @model.set_time(ids, time))
}

// The home page is live, and there are three empty drafts. All of `opening` has to be accepted.
fn run(opening: [Move], moves: [Move], after_each: fn(Run, (Bool, Bool))) {
  play(() => {
    pat = signed_in("admin")
    var state = Run { pat, start: Clock.now(), model: Model { now: Clock.now() } }
    state.ids = [state.start_bundle(0)]
    for move in [Move.write(0, :home), :release(0, none)] { _ = state.make(move) }
    state.ids = [state.start_bundle(2), state.start_bundle(3), state.start_bundle(5)]
    for move in opening { expect state.make(move) == (true, true) }

    // At the end, a publisher tries to release all that's left.
    for move in moves + [:release(0, none), :release(1, none), :release(2, none)] {
      accepted = state.make(move)
      after_each(state, accepted)
    }
  })
}

type Drafts = Int where 0 <= it <= 3

// Three bundles each start the home page from the one before, and all are scheduled. The first also
// adds /sale. The last `drafts` of them are then canceled.
fn chain(drafts: Drafts) -> List<Move> {
  var all: List<Move> = [:write(0, :sale)]
  for i, hour in [2, 3, 5] { all += [:write(i, :home), :schedule(i, none, hour)] }
  for i in 0..drafts { all.push(:cancel(2 - i, none)) }
  all
}

// With two pages and no links, most moves meet a tie.
fn Move.is_plain(self) -> Bool {
  match self {
    :link(_, _, _) | :retype(_, _) | :replace_if_live(_) => false
    :link_by_name(_, _, _, _) | :rename(_) => false
    :write(_, at) | :remove(_, at) | :discard(_, at) | :vouch(_, at) => at is :home | :sale
    else => true
  }
}

type PlainMove = Move where it.is_plain()
type Moves = List<PlainMove> where it.size <= 20

test "visitors never read a line that was typed in a bundle which hasn't gone live" (
  drafts: Drafts,
  moves: Moves,
) with scenarios {
  set_time_limit(5m)
  run(chain(drafts), moves, (state, _) => {
    released = state.pat.send(Server.bundles.list()).filter(it => it.status is :released)
    for line in Place.all.flat_map(place => team.visitors_read(place.address)) {
      expect released.any(it => it.id == state.typed_in[line.to_int() else panic("it's a number")])
    }
  })
}

test "a move is refused just if the model refuses it, and visitors read what the model has" (
  drafts: Drafts,
  moves: Moves,
) with scenarios {
  set_time_limit(5m)
  run(chain(drafts), moves, (state, (by_server, by_model)) => {
    expect by_server == by_model
    for place in Place.all {
      lines = state.model.lines(place, Clock.now()) else []
      expect team.visitors_read(place.address) == lines.map(line => line.text)
    }
  })
}

// A sale with two pages and a shop link to each other, and go live together. Later, the home page
// links to the sale.
const linked_launches: List<Move> = [
  :link(0, :sale, :terms),
  :link(0, :terms, :shop),
  :link(1, :shop, :sale),
  :schedule(0, 1, 3),
  :link(2, :home, :sale),
  :schedule(2, none, 5),
]

// Generated lists are mostly short, and soon have every bundle live. These are long, and weighted
// so that there's nearly always something waiting.
fn busy_day(seed: u32) -> List<Move> {
  var dice = random.new(seed), moves = List<Move>()
  for _ in 0..30 {
    (i, other) = (dice.below(3), dice.below(3))
    (place, to) = (Place.all[dice.below(4)], Place.all[dice.below(4)])
    if dice.below(4) > 0 { moves.push(:replace_if_live(i)) }
    moves.push(match dice.below(20) {
      0..=3 => :link(i, place, to)
      4..=5 => :retype(i, place)
      6..=8 => :remove(i, place)
      9..=10 => :discard(i, place)
      11..=14 => :schedule(i, other, 1 + dice.below(6))
      15..=16 => :cancel(i, other)
      17..=18 => :release(i, other)
      else => :pass_an_hour
    })
  }

  moves
}

fn lines_on(screen: Screen) -> List<Line>? {
  (try screen.article).blocks.flat_map(block => block.spans).map(span => Line {
    text: span.text,
    link: if span.link is some(:page(address)) { address } else { none },
  })
}

fn Run.expect_preview(self, place: Place, hour: Hour, draft: Pick?) {
  (moment, switched_on) =
    (@start + 1h * hour, @ids.filter(id => draft is some(i) and id == @ids[i]))
  shown = @pat.send(Server.preview.get(place.address, moment, switched_on))

  // A draft goes in just after any bundle that has the same time.
  var then = Model { ..@model, now: moment + 1ms }
  for id in switched_on {
    edit one = then.all[id]
    if one.time is none { one.time = min(moment, max(Clock.now(), one.aim)) + 1ms }
  }

  then.all.retain((_, one) => one.time is some(time) and time <= moment + 1ms)
  expect lines_on(shown.screen) == then.lines(place, then.now)
  expect Set.of(shown.problems.map(it => (it.from, it.to))) == then.broken_links()
}

fn Run.expect_site_and_preview(self) {
  visitor = anonymous()
  for place in Place.all {
    live = visitor.send(Server.website.read(place.address))
    expect lines_on(live) == @model.lines(place, Clock.now())

    // Whatever the model says, a visitor who follows a link has to find a page.
    for address in (live.article?.blocks else []).flat_map(
      block => addresses_in(block, @model.name)
    ) {
      expect visitor.send(Server.website.read(address)).article is not none
    }

    @expect_preview(place, hour: 1 + Sim.below(6), draft: Pick.of(Sim.below(4)))
  }
}

// Where a browser that follows these links would arrive on a site with this name.
fn addresses_in(block: Block, name: Name) -> List<Text> {
  block.spans.filter_map(span => match try span.link {
    :page(address) => some(Text(address))
    :outside(url) => some(Text(try url.strip_prefix("https://{name.host}")))
  })
}

test "with links, the refusals, the dialog, the preview and the site all agree with the model" (
  seed: u32,
) with scenarios {
  set_time_limit(5m)
  run(linked_launches, busy_day(seed), (state, (by_server, by_model)) => {
    expect by_server == by_model
    state.expect_site_and_preview()
  })
}

// A busy day on which pages are copied too. Some are discarded, to leave an address free.
fn copying_day(seed: u32) -> List<Move> {
  var dice = random.new(seed), moves = List<Move>()
  for move in busy_day(seed)[..24] {
    (i, from, to) = (dice.below(3), Place.all[dice.below(3)], Place.all[1 + dice.below(3)])
    if dice.below(2) == 0 { moves += [:discard(i, to), :copy_page(i, from, to)] }
    moves.push(move)
  }

  moves
}

test "with copies, the refusals, the dialog, the preview and the site all agree with the model" (
  seed: u32,
  drafts: Drafts,
) with scenarios {
  set_time_limit(5m)
  run(chain(drafts), copying_day(seed), (state, (by_server, by_model)) => {
    expect by_server == by_model
    state.expect_site_and_preview()
  })
}

// A busy morning on which each link is written in full, and the site keeps changing its name.
fn moving_day(seed: u32) -> List<Move> {
  var dice = random.new(seed), moves = List<Move>()
  for move in busy_day(seed)[..24] {
    name = Name.all[dice.below(3)]
    moves.push(if move is :link(i, place, to) { :link_by_name(i, place, name, to) } else { move })
    if dice.below(4) == 0 { moves.push(:rename(Name.all[dice.below(3)])) }
  }

  moves
}

test "whatever the site was called when a link was saved, it agrees with the model" (
  seed: u32,
  to: Place,
) with scenarios {
  set_time_limit(5m)
  opening = linked_launches + [:link_by_name(2, :home, :acme, to)]
  run(opening, moving_day(seed), (state, (by_server, by_model)) => {
    expect by_server == by_model
    state.expect_site_and_preview()
  })
}

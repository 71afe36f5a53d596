// The team writes pages and moves bundles at random on the real server. Each save adds a line that
// no other has, so that whatever visitors read can be traced to the bundle that it was typed in.
import server/scenarios { TestClient, wait }
import ./account { signed_in }
import ./bundles
import ./changes
import ./editor
import ./main { play }
import ./page { Content }
import ./releases
import ./team { seen }

type Pick = Int where 0 <= it <= 2
type Hour = Int where 1 <= it <= 6

table Place | address: Str {
  home      | "/"
  sale      | "/sale"
}

// A second pick is a bundle that goes together with the first.
type Move =
  | write(Pick, Place)
  | remove(Pick, Place)
  | discard(Pick, Place)
  | vouch(Pick, Place)
  | schedule(Pick, Pick?, Hour)
  | release(Pick, Pick?)
  | cancel(Pick, Pick?)
  | delete(Pick)
  | pass_an_hour

type Moves = List<Move> where it.size <= 20

// `first_save` tells a change from any other, and `needs` is that of the one that it builds on.
data ModelChange { first_save: Int, needs: Int? = none, lines: List<Text>? }
data ModelBundle { aim: Moment, time: Moment? = none, pages: Map<Place, ModelChange> = Map() }

// The rules in the ticket's words. Each method that makes a move says whether it's accepted.
data Model { all: Map<Text, ModelBundle> = Map(), now: Moment }

fn Model.is_live(self, id: Text) -> Bool { @all.get(id)?.time is some(time) and time <= @now }

// The version of a page at a moment, and when that goes live.
fn Model.version(self, place: Place, moment: Moment) -> (Moment, ModelChange)? {
  versions = @all.values().filter_map(it => some((try it.time, copy try it.pages.get(place))))
  versions.filter(it => it.0 <= moment).max_by(it => it.0)
}

fn Model.version_for(self, id: Text, place: Place) -> (Moment, ModelChange)? {
  one = try @all.get(id)
  found = try @version(place, one.time else max(@now, one.aim))
  if found.1.lines is none { none } else { found }
}

fn Model.is_in_order(self) -> Bool {
  for id, one in @all {
    time = one.time else continue
    for place, change in one.pages {
      rivals = @all.filter((key, it) => key != id and it.pages.has(place)).values()
      if rivals.any(it => it.time == time) { return false }
      needed = change.needs else continue
      source = rivals.first_where(it => it.pages.get(place)?.first_save == needed)
      if not (source?.time is some(sooner) and sooner < time) { return false }
    }
  }

  true
}

fn Model.attempt(edit self, ids: [Text], make_move: fn(edit ModelBundle) -> Bool) -> Bool {
  var next = copy self
  for id in ids {
    edit one = next.all.get(id) else panic("it was started")
    if @is_live(id) or not make_move(edit one) { return false }
  }

  if not next.is_in_order() { return false }
  @all = next.all
  true
}

fn Model.write(edit self, id: Text, place: Place, save: Int) -> Bool {
  var fresh = ModelChange { first_save: save, lines: [] }
  if @version_for(id, place) is some((time, source)) {
    fresh.lines = source.lines
    if time > @now { fresh.needs = source.first_save }
  }

  @attempt([id], one => {
    edit lines = one.pages.get_or_insert(place, fresh).lines else return false
    lines.push("{save}")
    true
  })
}

fn Model.remove(edit self, id: Text, place: Place) -> Bool {
  @version_for(id, place) is not none and @attempt([id], one => {
    if one.pages.has(place) { return false }
    one.pages[place] = ModelChange { first_save: -1, lines: none }
    true
  })
}

fn Model.set_time(edit self, ids: [Text], time: Moment?) -> Bool {
  if time is some(at) and at < @now { return false }
  @attempt(ids, one => {
    was = replace(edit one.time, time)
    if time is none { was is not none } else { not one.pages.is_empty() }
  })
}

// `typed_in` has the id of each save's bundle.
data Run {
  pat: TestClient,
  start: Moment,
  model: Model,
  ids: List<Text> = [],
  typed_in: List<Text> = [],
}

fn Run.start_bundle(edit self, hour: Int) -> Text {
  aim = @start + 1h * hour
  id = team.start_bundle(@pat, "A bundle", aiming_for: aim)
  @model.all[id] = ModelBundle { aim }
  id
}

fn add_line(pat: TestClient, id: Str, address: Str, line: Int) {
  if pat.send(Server.editor.open(id, address)) fails _ {
    return team.add_page(pat, id, address, "A page", "{line}")
  }

  was = pat.send(Server.editor.open(id, address)).content
  team.edit_page(pat, id, address, Content { ..was, body: "{was.body}\n{line}" })
}

// Returns whether the server accepted the move, and whether the model did.
fn Run.make(edit self, move: Move) -> (Bool, Bool) {
  pat = copy @pat
  @model.now = Clock.now()
  match move {
    :write(i, place) => {
      save = @typed_in.size
      @typed_in.push(@ids[i])
      is_refused = add_line(pat, @ids[i], place.address, save) fails _
      (not is_refused, @model.write(@ids[i], place, save))
    }
    :remove(i, place) => {
      is_refused = pat.send(Server.changes.remove_page(@ids[i], place.address)) fails _
      (not is_refused, @model.remove(@ids[i], place))
    }
    :discard(i, place) => {
      is_refused = team.discard(pat, @ids[i], place.address) fails _
      (not is_refused, @model.attempt([@ids[i]], one => one.pages.swap_remove(place) is not none))
    }
    :vouch(i, place) => {
      is_refused = pat.send(Server.changes.accept_base(@ids[i], place.address, none)) fails _
      (not is_refused, @model.attempt([@ids[i]], one => one.pages.has(place)))
    }
    :schedule(i, j, hour) => @set_time(i, j, :at(@start + 1h * hour))
    :release(i, j) => @set_time(i, j, :now)
    :cancel(i, j) => @set_time(i, j, :canceled)
    :delete(i) => {
      is_refused = pat.send(Server.bundles.delete(seen(pat, @ids[i]))) fails _
      if @model.all.get(@ids[i])?.time is not none { return (not is_refused, false) }
      _ = @model.all.swap_remove(@ids[i])
      @ids[i] = @start_bundle(5)
      (not is_refused, true)
    }
    :pass_an_hour => {
      wait(1h)
      (true, true)
    }
  }
}

fn Run.set_time(edit self, first: Pick, second: Pick?, timing: releases.Timing) -> (Bool, Bool) {
  ids = Set.of([first, second else first]).keys().map(i => copy @ids[i])
  (one, others) = (seen(@pat, ids[0]), ids[1..].map(id => seen(@pat, id).value))
  (is_refused, time): (Bool, Moment?) = match timing {
    :at(at) => (@pat.send(Server.releases.schedule(one, others, at)) fails _, at)
    :now => (@pat.send(Server.releases.release_now(one, others)) fails _, @model.now)
    :canceled => (@pat.send(Server.releases.cancel(one, others)) fails _, none)
  }

  wait(1s)
  (not is_refused, @model.set_time(ids, time))
}

// The home page is live. Three bundles each start it from the one before, and all are scheduled.
// The first also adds /sale. The last `drafts` of them are then canceled, and the moves begin.
fn run(drafts: Int, moves: [Move], after_each: fn(Run, (Bool, Bool))) {
  play(() => {
    pat = signed_in("admin")
    var state = Run { pat, start: Clock.now(), model: Model { now: Clock.now() } }
    state.ids = [state.start_bundle(0)]
    for move in [Move.write(0, :home), :release(0, none)] { _ = state.make(move) }
    state.ids = [state.start_bundle(2), state.start_bundle(3), state.start_bundle(5)]

    var all: List<Move> = [:write(0, :sale)]
    for i, hour in [2, 3, 5] { all += [:write(i, :home), :schedule(i, none, hour)] }
    for i in 0..drafts { all.push(:cancel(2 - i, none)) }
    for move in all { expect state.make(move) == (true, true) }

    // At the end, a publisher tries to release all that's left.
    for move in moves + [:release(0, none), :release(1, none), :release(2, none)] {
      accepted = state.make(move)
      after_each(state, accepted)
    }
  })
}

type Drafts = Int where 0 <= it <= 3

test "visitors never read a line that was typed in a bundle which hasn't gone live" (
  drafts: Drafts,
  moves: Moves,
) with scenarios {
  set_time_limit(5m)
  run(drafts, moves, (state, _) => {
    released = state.pat.send(Server.bundles.list()).filter(it => it.status is :released)
    for line in Place.all.flat_map(place => team.visitors_read(place.address)) {
      expect released.any(it => it.id == state.typed_in[line.to_int() else panic("it's a number")])
    }
  })
}

test "a move is refused just if the model refuses it, and visitors read what the model has" (
  drafts: Drafts,
  moves: Moves,
) with scenarios {
  set_time_limit(5m)
  run(drafts, moves, (state, (by_server, by_model)) => {
    expect by_server == by_model
    for place in Place.all {
      lines = state.model.version(place, Clock.now())?.1.lines else []
      expect team.visitors_read(place.address) == lines
    }
  })
}

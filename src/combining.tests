// The team edits one page and moves its bundles at random on the real server, combining as it goes.
import calls { CallError }
import random
import server/scenarios
import server/scenarios { TestClient, wait }
import ./bundles
import ./changes
import ./editor
import ./main { play }
import ./page { Body }
import ./releases
import ./releases { Timing }
import ./review
import ./story
import ./summary { Summary }
import ./team { seen }
import ./updates

with scenarios

// `typed_in` has the bundle of each word that was typed. The nth of them is "w" and n.
data Day { pat: TestClient, dice: random.Rng, ids: List<Text> = [], typed_in: List<Text> = [] }

fn Day.start_bundle(edit self) -> Text {
  team.start_bundle(@pat, "A bundle", aiming_for: Clock.now() + 1h * (1 + @dice.below(9)))
}

fn Day.is_live(self, id: Str) -> Bool {
  @pat.send(Server.review.of(id)).summary.status is :released
}

// Picks a bundle that hasn't gone live, and returns its position.
fn Day.pick(edit self) -> Int {
  i = @dice.below(@ids.size)
  if @is_live(@ids[i]) { @ids[i] = @start_bundle() }
  i
}

fn Day.new_word(edit self, id: Text) -> Text {
  @typed_in.push(id)
  "w{@typed_in.size - 1}"
}

// No two of these times are the same, since each move takes a second.
fn Day.timing(edit self) -> Timing {
  match @dice.below(10) {
    0 => :now
    1..=3 => :canceled
    else => :at(Clock.now() + 1h * (1 + @dice.below(8)))
  }
}

fn rewrite(pat: TestClient, id: Str, change: fn(edit List<Text>)) {
  was = pat.send(Server.editor.open(id, "/")).content
  var lines = merge.split(was.body)
  change(edit lines)
  team.edit_page(pat, id, "/", Content { ..was, body: Body.of(lines.join("\n")) else never })
}

// Adds, extends, moves, joins or removes a line. A writer never types another bundle's word.
fn Day.write(edit self, id: Text) {
  (word, kind, one, other) = (@new_word(id), @dice.below(8), @dice.below(99), @dice.below(99))
  rewrite(@pat, id, lines => {
    if kind < 3 or lines.size < 2 { return lines.insert(one % (lines.size + 1), word) }
    line = lines.remove(one % lines.size)
    match kind {
      3 => lines.insert(one % (lines.size + 1), "{line} {word}")
      4 => lines.insert(other % (lines.size + 1), line)
      5 => lines.insert(other % (lines.size + 1), "{word} {line}")
      6 => lines[other % lines.size].add(" {line}")
      else => {}
    }
  })
}

fn Day.bring_up_to_date(edit self, id: Text) {
  shown = @pat.send(Server.updates.compare(id, "/", [])) catch _ { return }
  var answers = List<Answer>()
  for conflict in shown.conflicts {
    answers.push(match @dice.below(6) {
      0 => :keep
      1 => :typed(Body.of((conflict.own + conflict.incoming).join(" ")) else never)
      else => :take_incoming
    })
  }

  _ = team.accepts([:invalid], () => team.bring_up_to_date(@pat, id, "/", answers))
}

fn Day.pages(self) -> Map<Text, Content?> {
  listed = @pat.send(Server.bundles.list()).filter(it => not it.changes.is_empty())
  Map.of(listed, it => (it.id, @pat.send(Server.review.of(it.id)).differences[0].after?.content))
}

// The dialog foretells the verdict, and every page that then changes.
fn Day.carry(self, id: Text, timing: Timing) {
  Summary { status, changes: moved, .. } = @pat.send(Server.review.of(id)).summary
  warned = @pat.send(Server.bundles.list()).filter(it => story.is_warned(@pat, it.id))
  var expected = @pages()
  if not expected.has(id) or (timing is :canceled and status is not :scheduled) { return }
  dialog = @pat.send(Server.releases.foresee([id], timing, is_carrying: true))
  is_accepted = team.accepts([:invalid], () => team.carrying(@pat, id, timing))
  expect is_accepted == (dialog.broken_ties.is_empty() and dialog.clashes.is_empty())

  outline = dialog.carry else panic("carrying is on")
  if is_accepted {
    for page in outline.carried { expected[page.bundle.id] = page.after?.content }
    for it in @pat.send(Server.bundles.list()).filter(one => one.status is :scheduled) {
      // Each bundle has one page, and a move leaves the warnings at other addresses alone.
      expect story.is_warned(@pat, it.id)
        == if it.changes[0].address == moved[0].address {
          outline.left.any(page => page.bundle.id == it.id)
        } else {
          warned.any(one => one.id == it.id)
        }
    }
  }

  expect @pages() == expected
}

fn Day.step(edit self) {
  i = @pick()
  (id, pat, timing) = (copy @ids[i], copy @pat, @timing())
  match @dice.below(24) {
    0..=7 => @write(id)
    8..=14 => @carry(id, timing)
    15..=17 => @bring_up_to_date(id)
    18 => {
      changed = pat.send(Server.review.of(id)).differences.first() else return
      pat.send(Server.changes.accept_base(id, "/", changed.before?.content))
    }
    19..=20 => {
      _ = team.accepts([:invalid], () => match timing {
        :at(at) => team.schedule(pat, id, at)
        :now => team.release(pat, id)
        :canceled => team.cancel(pat, id)
      })
    }
    21 => _ = team.carry_forward(pat, id) fails _
    22 => {
      if pat.send(Server.bundles.delete(seen(pat, id))) succeeds { @ids[i] = @start_bundle() }
    }
    else => wait(1h)
  }

  wait(1s)
}

fn Day.expect_no_early_word(self, address: Str = "/") {
  live = @pat.send(Server.bundles.list()).filter(it => it.status is :released)
  for word in team.visitors_read(address).join(" ").words() {
    number = word.strip_prefix("w")?.to_int() else continue
    expect live.any(it => it.id == @typed_in[number])
  }
}

// Four bundles are scheduled, and each was written from the one before.
fn busy_morning(seed: u32) -> Day {
  var day = Day { pat: story.open_site(), dice: random.new(seed) }
  for hour in [2, 4, 6, 8] {
    at = Clock.now() + 1h * hour
    day.ids.push(team.start_bundle(day.pat, "A bundle", aiming_for: at))
    id = copy day.ids[day.ids.size - 1]
    for _ in 0..2 { day.write(id) }
    day.carry(id, :at(at))
  }

  day
}

test "however pages are combined, no word reaches visitors before its bundle has" (seed: u32) {
  set_time_limit(5m)
  play(() => {
    var day = busy_morning(seed)
    for _ in 0..30 {
      day.step()
      day.expect_no_early_word()
    }

    // At the end, a publisher tries to get each page out, the last one first.
    for id in reverse copy day.ids {
      if day.is_live(id) { continue }
      day.bring_up_to_date(id)
      day.carry(id, :now)
      day.expect_no_early_word()
    }
  })
}

// Starts a bundle that copies `from` to `to`, perhaps by way of an edit that it then discards.
fn Day.copy_page(edit self, from: Text, to: Text) -> Text {
  id = @start_bundle()
  if @pat.send(Server.editor.open(id, from)) fails _ { return id }
  has_edited = @dice.below(2) == 0
  if has_edited {
    was = @pat.send(Server.editor.open(id, from)).content
    team.edit_page(@pat, id, from, Content { ..was, title: "Edited" })
  }

  team.copy_page(@pat, id, from, to)
  if has_edited { team.discard(@pat, id, from) }
  if @dice.below(2) == 0 { @carry(id, :at(Clock.now() + 1h * (1 + @dice.below(8)))) }
  id
}

test "nor does a word get out early in a copy, or in a copy of that" (seed: u32) {
  set_time_limit(5m)
  play(() => {
    var day = busy_morning(seed)
    var copies = List<Text>(), addresses: List<Text> = ["/"]
    for n in 0..6 {
      from = copy addresses[if day.dice.below(2) == 0 { 0 } else { n }]
      addresses.push("/copy-{n}")
      copies.push(day.copy_page(from, "/copy-{n}"))
      for _ in 0..3 { day.step() }

      // A publisher tries to get one of the copies out.
      id = copy copies[day.dice.below(copies.size)]
      if not day.is_live(id) { day.carry(id, :now) }
      for address in addresses { day.expect_no_early_word(address) }
    }
  })
}

// Each bundle has a line to itself, so there's no conflict, and it's plain what visitors get.
test "with carrying on, any move is accepted and the site has just the changes that are due" (
  seed: u32,
) {
  set_time_limit(5m)
  play(() => {
    var day = Day { pat: story.open_site(), dice: random.new(seed) }
    for _ in 0..4 { day.ids.push(day.start_bundle()) }
    var on_site = team.visitors_read("/")
    var written: List<Text?> = [none, none, none, none]
    var times: List<Moment?> = [none, none, none, none]
    for _ in 0..30 {
      (i, timing, pat) = (day.dice.below(4), day.timing(), copy day.pat)
      id = copy day.ids[i]
      if written[i] is none or day.dice.below(4) == 0 {
        line = "line{i} {day.new_word(id)}"
        rewrite(pat, id, lines => { lines[i] = line })
        written[i] = line
        if times[i] is not none { team.carry_forward(pat, id) }
      } else if timing is not :canceled or times[i] is not none {
        times[i] = match timing {
          :at(at) => at
          :now => Clock.now()
          :canceled => none
        }

        team.carrying(pat, id, timing)
      }

      wait(10m)
      for j in 0..4 {
        if not (times[j] is some(at) and at <= Clock.now()) { continue }
        on_site[j] = written[j].take() else panic("it was scheduled")
        (times[j], day.ids[j]) = (none, day.start_bundle())
      }

      expect team.visitors_read("/") == on_site
    }
  })
}

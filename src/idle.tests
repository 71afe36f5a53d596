// A change on the schedule that would do nothing brings a warning.
import test_tabs { BrowserTab, css, role }
import server/scenarios
import server/scenarios { TestClient, wait }
import ./account { joined }
import ./bundles
import ./changes
import ./main { play }
import ./page { Content }
import ./review
import ./story
import ./studio { open_dialog, screen_of }
import ./team { march }

with scenarios

const end_is_idle = "End would do nothing at /, since the page would already be just like that."
const retire_is_idle = "Retire would do nothing at /promo, since there would be no page to remove."

// Sale lowers the price on March 5, and End puts it back on March 10.
fn sale_then_end(pat: TestClient) -> (Text, Text) {
  sale = story.editing(pat, "Sale", none, "Price 10", "Price 8")
  team.schedule(pat, sale, march(5))
  end = story.editing(pat, "End", march(10), "Price 8", "Price 10")
  team.schedule(pat, end, march(10))
  (sale, end)
}

// Promo adds /promo on March 5, and Retire removes it on March 8.
fn promo_then_retire(pat: TestClient) -> (Text, Text) {
  promo = team.draft(pat, "Promo", "/promo")
  team.schedule(pat, promo, march(5))
  retire = team.start_bundle(pat, "Retire", aiming_for: march(8))
  pat.send(Server.changes.remove_page(retire, "/promo"))
  team.schedule(pat, retire, march(8))
  (promo, retire)
}

fn warnings_for(member: TestClient, id: Str) -> List<Text> {
  screen_of(member, id).texts(css(".idle"))
}

fn in_dialog(tab: BrowserTab) -> List<Text> { tab.texts(css("dialog .idle")) }

test "canceling a sale and scheduling it again both warn that its end would do nothing"
    with test_tabs {
  play(() => {
    pat = story.open_site()
    (sale, end) = sale_then_end(pat)
    expect warnings_for(pat, sale).is_empty() and warnings_for(pat, end).is_empty()
    canceling = open_dialog(pat, sale, "Cancel release…")
    expect in_dialog(canceling) == [end_is_idle]
    canceling.click("Take it off")

    scheduling = open_dialog(pat, sale, "Schedule…", day: 6)
    expect in_dialog(scheduling) == [end_is_idle]
    scheduling.click("Set this time")
    expect warnings_for(joined("ann"), end) == [end_is_idle] and warnings_for(pat, sale).is_empty()
    team.reword(pat, end, "/", "Price 8", "Price 10")
    expect warnings_for(pat, end).is_empty()
  })
}

test "moving a sale past its end warns too, but moving it by a day doesn't" with test_tabs {
  play(() => {
    pat = story.open_site()
    (sale, _) = sale_then_end(pat)
    expect in_dialog(open_dialog(pat, sale, "Move…", day: 12)) == [end_is_idle]
    expect in_dialog(open_dialog(pat, sale, "Move…", day: 6)).is_empty()
  })
}

test "moving a promotion past its removal warns, until that's moved too" with test_tabs {
  play(() => {
    pat = story.open_site()
    (promo, retire) = promo_then_retire(pat)
    moving = open_dialog(pat, promo, "Move…", day: 10)
    expect in_dialog(moving) == [retire_is_idle]
    moving.click("Set this time")
    expect warnings_for(pat, retire) == [retire_is_idle]

    mending = open_dialog(pat, retire, "Move…", day: 12)
    expect in_dialog(mending).is_empty()
    mending.click("Set this time")
    expect warnings_for(pat, retire).is_empty()
  })
}

test "canceling a promotion warns of its removal, unless that's canceled with it" with test_tabs {
  play(() => {
    pat = story.open_site()
    (promo, retire) = promo_then_retire(pat)
    canceling = open_dialog(pat, promo, "Cancel release…")
    expect in_dialog(canceling) == [retire_is_idle]
    canceling.type("Together with", "Retire")
    canceling.click(role(:option, "Retire"))
    expect in_dialog(canceling).is_empty()
    canceling.click("Take it off")
    expect pat.send(Server.bundles.list()).map(it => it.status) == [:released, :draft, :draft]
    expect warnings_for(pat, retire).is_empty()
  })
}

test "the dialogs for releasing and carrying warn too, whatever there is to carry" with test_tabs {
  play(() => {
    pat = story.open_site()
    later = story.editing(pat, "End", none, "Price 10", "Price 12")
    team.schedule(pat, later, march(10))
    fix = story.fix(pat)
    releasing = open_dialog(pat, fix, "Release now…")
    expect in_dialog(releasing) == [end_is_idle]
    if each(false, true) { releasing.click("Carry changes forward") }
    expect in_dialog(releasing) == [end_is_idle]
    releasing.click("Go live")
    wait(1s)
    expect in_dialog(open_dialog(pat, fix, "Carry changes forward…")) == [end_is_idle]
  })
}

test "a bundle's screen only warns while it waits" with test_tabs {
  play(() => {
    pat = story.open_site()
    (sale, end) = sale_then_end(pat)
    team.carrying(pat, sale, :canceled)
    expect warnings_for(pat, end) == [end_is_idle]
    expect in_dialog(open_dialog(pat, end, each("Release now…", "Cancel release…"))).is_empty()
    if each(false, true) { team.release(pat, end) } else { team.cancel(pat, end) }
    expect warnings_for(pat, end).is_empty()
  })
}

type Pick = Int where 0 <= it <= 2
type Day = Int where 2 <= it <= 9

table Place | address: Str {
  home      | "/"
  shop      | "/shop"
}

// So few pages can be written that a change often meets its like.
table Wording | title: Str | menu_label: Str | body: Str {
  plain       | "Page"     | ""              | "Price 10"
  cheaper     | "Page"     | ""              | "Price 8"
  retitled    | "Deals"    | ""              | "Price 10"
  in_the_menu | "Page"     | "Deals"         | "Price 10"
}

// A change with no wording is a removal.
data Change { place: Place, wording: Wording? }
type Move = schedule(Day) | release | cancel | carry
data Step { bundle: Pick, move: Move, is_carrying: Bool }
type Steps = List<Step> where it.size <= 4

fn Change.make(self, pat: TestClient, id: Str) {
  address = @place.address
  wording = @wording else return pat.send(Server.changes.remove_page(id, address))
  content = Content { title: wording.title, menu_label: wording.menu_label, body: wording.body }

  // A first save is skipped if it has just the words that are there.
  team.edit_page(pat, id, address, Content { title: "Begun" })
  team.edit_page(pat, id, address, content)
}

// Plays the saved schedule forward. Returns the bundle's name and the address for each waiting
// change that leaves the site as it was.
fn changing_nothing(pat: TestClient) -> List<(Text, Text)> {
  var site = Map<Text, Content?>(), found = List<(Text, Text)>()
  timed = pat.send(Server.bundles.list()).filter_map(it => some((try it.release_time, copy it)))
  for (_, summary) in timed.sorted_by(it => it.0) {
    for change in pat.send(Server.review.of(summary.id)).differences {
      after = change.after?.content
      if summary.status is :scheduled and (site.get(change.address) else none) == after {
        found.push((summary.details.name, change.address))
      }

      site[change.address] = after
    }
  }

  found
}

fn expect_warnings(shown: [Text], due: [(Text, Text)]) {
  expect shown.map(it => Text(it.cut(',').0)).sorted()
    == due.map(((name, address)) => "{name} would do nothing at {address}").sorted()
}

// Makes the move in its dialog, if that's on offer. Returns its warnings if it was accepted.
fn Step.take_in_dialog(self, pat: TestClient, id: Str) -> List<Text>? {
  tab = screen_of(pat, id)
  button = match @move {
    :schedule(_) => if tab.is_visible("Move…") { "Move…" } else { "Schedule…" }
    :release => "Release now…"
    :cancel => "Cancel release…"
    :carry => "Carry changes forward…"
  }

  if not tab.is_visible(button) { return none }
  tab.click(button)
  if @move is :schedule(day) { tab.type("Release time", "2027-03-0{day}T12:00") }
  if not @is_carrying and tab.count(role(:switch)) == 1 { tab.click(role(:switch)) }
  warnings = in_dialog(tab)
  if tab.is_enabled(css("dialog .primary")) {
    tab.click(css("dialog .primary"))
  } else if @move is not :carry or tab.count(css("dialog .problems")) > 0 {
    return none
  }

  wait(1s)
  warnings
}

test "the dialogs and the screens name just the waiting changes that leave the site as it was" (
  plans: [(Change, Change); 3],
  steps: Steps,
) with test_tabs {
  set_time_limit(5m)
  play(() => {
    pat = story.open_site()
    first = team.start_bundle(pat, "First")
    for place in Place.all { Change { place, wording: :plain }.make(pat, first) }
    team.release(pat, first)

    var ids = List<Text>()
    for i, (one, other) in plans {
      ids.push(team.start_bundle(pat, "Bundle {i}"))
      one.make(pat, ids[i])
      if other.place != one.place { other.make(pat, ids[i]) }
      team.schedule(pat, ids[i], march(3 + 2 * i))
    }

    for step in steps {
      warnings = step.take_in_dialog(pat, ids[step.bundle]) else continue
      (one, other) = plans[step.bundle]
      concerned = [one.place.address, other.place.address]
      expect_warnings(warnings, changing_nothing(pat).filter(it => concerned.has(it.1)))
    }

    due = changing_nothing(pat)
    for i, id in ids {
      expect_warnings(warnings_for(pat, id), due.filter(it => it.0 == "Bundle {i}"))
    }
  })
}

// A change on the schedule that would do nothing brings a warning.
import test_tabs { BrowserTab, css }
import server/scenarios
import server/scenarios { TestClient, wait }
import ./account { joined }
import ./changes
import ./main { play }
import ./story
import ./team { march }

with scenarios

const end_is_idle = "End would do nothing at /, since the page would already be just like that."
const retire_is_idle = "Retire would do nothing at /promo, since there would be no page to remove."

// Sale lowers the price on March 5, and End puts it back on March 10.
fn sale_then_end(pat: TestClient) -> (Text, Text) {
  sale = story.editing(pat, "Sale", none, "Price 10", "Price 8")
  team.schedule(pat, sale, march(5))
  end = story.editing(pat, "End", march(10), "Price 8", "Price 10")
  team.schedule(pat, end, march(10))
  (sale, end)
}

fn screen_of(member: TestClient, id: Str) -> BrowserTab { member.open_tab("/studio/bundles/{id}") }

fn warnings_for(member: TestClient, id: Str) -> List<Text> {
  screen_of(member, id).texts(css(".idle"))
}

fn dialog_for(pat: TestClient, id: Str, button: Str, day: Int? = none) -> BrowserTab {
  tab = screen_of(pat, id)
  tab.click(button)
  if day is some(it) { tab.type("Release time", "2027-03-{it.zero_pad(2)}T12:00") }
  tab
}

fn in_dialog(tab: BrowserTab) -> List<Text> { tab.texts(css("dialog .idle")) }

test "canceling a sale and scheduling it again both warn that its end would do nothing"
    with test_tabs {
  play(() => {
    pat = story.open_site()
    (sale, end) = sale_then_end(pat)
    expect warnings_for(pat, sale).is_empty() and warnings_for(pat, end).is_empty()
    canceling = dialog_for(pat, sale, "Cancel release…")
    expect in_dialog(canceling) == [end_is_idle]
    canceling.click("Take it off")

    scheduling = dialog_for(pat, sale, "Schedule…", day: 6)
    expect in_dialog(scheduling) == [end_is_idle]
    scheduling.click("Set this time")
    expect warnings_for(joined("ann"), end) == [end_is_idle] and warnings_for(pat, sale).is_empty()
    team.reword(pat, end, "/", "Price 8", "Price 10")
    expect warnings_for(pat, end).is_empty()
  })
}

test "moving a sale past its end warns too, but moving it by a day doesn't" with test_tabs {
  play(() => {
    pat = story.open_site()
    (sale, _) = sale_then_end(pat)
    expect in_dialog(dialog_for(pat, sale, "Move…", day: 12)) == [end_is_idle]
    expect in_dialog(dialog_for(pat, sale, "Move…", day: 6)).is_empty()
  })
}

test "moving a promotion past its removal warns, until that's moved too" with test_tabs {
  play(() => {
    pat = story.open_site()
    promo = team.draft(pat, "Promo", "/promo")
    team.schedule(pat, promo, march(5))
    retire = team.start_bundle(pat, "Retire", aiming_for: march(8))
    pat.send(Server.changes.remove_page(retire, "/promo"))
    team.schedule(pat, retire, march(8))

    moving = dialog_for(pat, promo, "Move…", day: 10)
    expect in_dialog(moving) == [retire_is_idle]
    moving.click("Set this time")
    expect warnings_for(pat, retire) == [retire_is_idle]

    mending = dialog_for(pat, retire, "Move…", day: 12)
    expect in_dialog(mending).is_empty()
    mending.click("Set this time")
    expect warnings_for(pat, retire).is_empty()
  })
}

test "the dialogs for releasing and carrying warn too, whatever there is to carry" with test_tabs {
  play(() => {
    pat = story.open_site()
    later = story.editing(pat, "End", none, "Price 10", "Price 12")
    team.schedule(pat, later, march(10))
    fix = story.fix(pat)
    releasing = dialog_for(pat, fix, "Release now…")
    expect in_dialog(releasing) == [end_is_idle]
    if each(false, true) { releasing.click("Carry changes forward") }
    expect in_dialog(releasing) == [end_is_idle]
    releasing.click("Go live")
    wait(1s)
    expect in_dialog(dialog_for(pat, fix, "Carry changes forward…")) == [end_is_idle]
  })
}

test "a bundle's screen only warns while it waits" with test_tabs {
  play(() => {
    pat = story.open_site()
    (sale, end) = sale_then_end(pat)
    team.carrying(pat, sale, :canceled)
    expect warnings_for(pat, end) == [end_is_idle]
    expect in_dialog(dialog_for(pat, end, each("Release now…", "Cancel release…"))).is_empty()
    if each(false, true) { team.release(pat, end) } else { team.cancel(pat, end) }
    expect warnings_for(pat, end).is_empty()
  })
}

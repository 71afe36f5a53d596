import test_tabs { css }
import server/scenarios
import server/scenarios { TestClient, wait }
import ./account { joined }
import ./bundle { Happening, Hold }
import ./bundles
import ./editor
import ./main { play }
import ./page { Content }
import ./review
import ./story { is_warned, text }
import ./team { bring_up_to_date, builds_on, march, seen }

with scenarios

fn conflicts(pat: TestClient, id: Str) -> List<(Text, Text)> {
  found = pat.send(Server.updates.compare(id, "/", [])).conflicts
  found.map(it => (it.own.join("|"), it.incoming.join("|")))
}

test "a writer brings a ready bundle up to date, but only a publisher a scheduled one" {
  play(() => {
    (pat, ann) = (story.open_site(), joined("ann"))
    (launch, ready) = (story.launch(pat), team.start_bundle(ann, "Title"))
    story.retitle(ann, ready, "Hello")
    ann.send(Server.bundles.set_ready(seen(ann, ready), true))
    team.release(pat, story.fix(pat))

    bring_up_to_date(ann, ready, "/")
    after = ann.send(Server.review.of(ready))
    expect after.summary.status is :draft and after.overwrites.is_empty()
    expect after.activity[0].happening == Happening.brought_up_to_date("/")
    expect ann.send(Server.editor.open(ready, "/")).content
      == Content { title: "Hello", body: "Welcome\nPrice 12\nOpen 9 to 5\nCall 111" }

    expect text(pat, launch) == "Meet Nova|Price 10|Open 9 to 5|Call 111" and is_warned(pat, launch)
    shown = Seen.of(pat.send(Server.updates.compare(launch, "/", [])).stamp)
    expect ann.send(Server.updates.save(launch, "/", shown, [])) fails e and e.kind is :forbidden
    pat.send(Server.updates.save(launch, "/", shown, []))
    expect text(pat, launch) == "Meet Nova|Price 12|Open 9 to 5|Call 111"
    expect not is_warned(pat, launch) and builds_on(pat, launch).is_empty()
  })
}

test "different changes to a line, or different last lines, are a conflict" {
  play(() => {
    pat = story.open_site()
    (launch, fix) = (story.launch(pat), story.fix(pat))
    (from, to, last, expected): (Str, Str, Str, List<(Text, Text)>) = each(
      ("Price 10", "Price 15", "Call 222", [("Price 15", "Price 12")]),
      ("Price 10", "Price 12", "Call 222", []),
      ("Price 10\n", "", "Call 222", [("", "Price 12")]),
      ("Call 111", "Call 111\nBye", "Call 111\nCiao", [("Bye", "Ciao")]),
    )

    team.reword(pat, launch, "/", from, to)
    team.reword(pat, fix, "/", "Call 111", last)
    team.release(pat, fix)
    expect conflicts(pat, launch) == expected
    if to != "Price 15" { return }

    expect bring_up_to_date(pat, launch, "/") fails e and e.message == "Settle each conflict first."
    bring_up_to_date(pat, launch, "/", [:keep])
    expect text(pat, launch) == "Meet Nova|Price 15|Open 9 to 5|Call 222"
  })
}

test "it's refused if either version has changed since they were shown" {
  play(() => {
    pat = story.open_site()
    (launch, fix) = (story.launch(pat), story.fix(pat))
    team.schedule(pat, fix, march(3))
    shown = Seen.of(pat.send(Server.updates.compare(launch, "/", [])).stamp)
    team.reword(pat, each(launch, fix), "/", "111", "333")
    before = pat.send(Server.bundles.list())
    expect pat.send(Server.updates.save(launch, "/", shown, [])) fails e
      and e.code == "changed_elsewhere"
    expect pat.send(Server.bundles.list()) == before
  })
}

test "a removal isn't combined, nor is a page with no starting or incoming version" {
  play(() => {
    pat = story.open_site()
    (first, second) = (team.draft(pat, "First", "/new"), team.draft(pat, "Second", "/new", "Two"))
    pat.send(Server.changes.remove_page(first, "/shop"))
    team.edit_page(pat, second, "/shop", Content { title: "Store" })
    team.reword(pat, first, "/", "10", "12")
    pat.send(Server.changes.remove_page(second, "/"))
    team.release(pat, first)
    expect pat.send(Server.review.of(second)).overwrites.size == 3
    expect bring_up_to_date(pat, second, each("/", "/new", "/shop")) fails e and e.kind is :invalid
  })
}

test "a page only builds on a waiting bundle if it takes something from it" {
  play(() => {
    pat = story.open_site()
    (launch, fix) = (story.launch(pat), story.fix(pat))
    team.reword(pat, launch, "/", "10", "15")
    team.schedule(pat, fix, march(3))
    answer = each(Answer.keep, :take_incoming, :typed("Price 12 or 15"))
    bring_up_to_date(pat, launch, "/", [answer])
    expect builds_on(pat, launch).is_empty() == (answer is :keep)
    expect (team.cancel(pat, fix) fails _) == (answer is not :keep)
  })
}

// Hours is a draft that was started from Sale, and has `from` changed to `to`. Sale is canceled.
fn hours_after_sale(pat: TestClient, from: Str, to: Str) -> (Text, Text) {
  sale = story.sale(pat)
  hours = story.editing(pat, "Hours", march(8), "9 to 5", "8 to 6")
  team.reword(pat, hours, "/", from, to)
  team.cancel(pat, sale)
  (sale, hours)
}

fn expect_held(pat: TestClient, hours: Str, reason: Hold) {
  expect pat.send(Server.editor.open(hours, "/")).ties.map(it => it.hold) == [some(reason)]
  expect team.schedule(pat, hours, march(8)) fails e and e.message.contains("builds on “Sale”")
}

test "a conflict over the sale's line only ends the tie if the incoming side is taken" {
  play(() => {
    pat = story.open_site()
    (_, hours) = hours_after_sale(pat, "Half price", "Half price till 6")
    expect conflicts(pat, hours) == [("Half price till 6", "")]
    answer = each(Answer.take_incoming, :keep, :typed("Bargains"), :typed(""))
    bring_up_to_date(pat, hours, "/", [answer])
    if answer is not :take_incoming {
      expect_held(pat, hours, :conflict_settled)
      team.release(pat, story.fix(pat))
      bring_up_to_date(pat, hours, "/")
      return expect_held(pat, hours, :conflict_settled)
    }

    expect text(pat, hours) == "Welcome|Price 10|Open 8 to 6|Call 111"
    team.schedule(pat, hours, march(8))
  })
}

test "the tie stays if the sale's line was moved, even with other words" {
  play(() => {
    pat = story.open_site()
    (_, hours) = hours_after_sale(pat, "Half price\n", "")
    (line, reason) = each(("Half price", Hold.line_stayed), ("Now half off", Hold.maybe_reworded))
    team.reword(pat, hours, "/", "Call 111", "Call 111\n{line}")
    bring_up_to_date(pat, hours, "/")
    expect_held(pat, hours, reason)
  })
}

test "the tie stays if the page was checked after the cancel" {
  play(() => {
    pat = story.open_site()
    (_, hours) = hours_after_sale(pat, "Half price", each("Half price", "50% off"))
    live = pat.send(Server.review.of(hours)).differences[0].before?.content
    pat.send(Server.changes.accept_base(hours, "/", live))
    team.release(pat, story.editing(pat, "Fix", none, "111", "222"))
    bring_up_to_date(pat, hours, "/")
    expect_held(pat, hours, :line_stayed)
  })
}

test "the tie ends whatever has become of the sale, and despite a conflict over another line" {
  play(() => {
    pat = story.open_site()
    (sale, hours) = hours_after_sale(pat, "111", "333")
    match each(0..4) {
      0 => pat.send(Server.bundles.delete(seen(pat, sale)))
      1 => team.discard(pat, sale, "/")
      2 => team.reword(pat, sale, "/", "Half price", "A third off")
      else => team.reword(pat, hours, "/", "Half price\n", "")
    }

    team.release(pat, story.editing(pat, "Fix", none, "111", "222"))
    bring_up_to_date(pat, hours, "/", [:keep])
    team.release(pat, hours)
    expect story.live_text() == "Welcome|Price 10|Open 8 to 6|Call 333"
  })
}

test "a sale's line counts even if the live page has one just like it" {
  play(() => {
    pat = story.open_site()
    sale = story.editing(pat, "Sale", none, "Call 111", "Call 111\nPrice 10")
    team.schedule(pat, sale, march(5))
    hours = story.editing(pat, "Hours", march(8), "111\nPrice 10", "111\nPrice 10 each")
    team.cancel(pat, sale)
    bring_up_to_date(pat, hours, "/", [:keep])
    expect_held(pat, hours, :conflict_settled)
  })
}

test "the dialog shows both sides and the result, and saves nothing until all is settled"
    with test_tabs {
  play(() => {
    pat = story.open_site()
    (launch, fix) = (story.launch(pat), story.fix(pat))
    team.reword(pat, launch, "/", "10", "15")
    team.reword(pat, fix, "/", "111", "222")
    story.retitle(pat, launch, "Nova")
    story.retitle(pat, fix, "Acme")
    team.release(pat, fix)
    expect not joined("ann").open_tab("/studio/bundles/{launch}").is_visible("Bring up to date")

    tab = pat.open_tab("/studio/bundles/{launch}")
    tab.click("Bring up to date")
    expect tab.texts(css(".conflict legend"))
      == ["Conflict 1 of 2, in the title", "Conflict 2 of 2, in the text"]
    expect tab.texts(css(".conflict dd"))
      == ["Home", "Nova", "Acme", "Price 10", "Price 15", "Price 12"]
    tab.click(css(".conflict:nth-of-type(2) button", text: "Keep this bundle's"))
    expect tab.is_disabled("Save it") and tab.is_visible("Settle each conflict first.")
    tab.click(css(".conflict:nth-of-type(1) button", text: "Type my own"))
    tab.type("Your own", " ")
    expect tab.is_disabled("Save it") and tab.has_text(css(".outcome"), "Give the page a title")
    tab.type("Your own", "Both")
    expect tab.texts(css(".outcome ins")) == ["Both", "222"]
    expect text(pat, launch) == "Meet Nova|Price 15|Open 9 to 5|Call 111"

    tab.set_network(each(:ok, :lost_reply(1)))
    tab.click("Save it")
    wait(45s)
    expect tab.count(css("dialog")) == 0 and tab.count(css(".overwrite")) == 0
    expect tab.count(css(".activity p", text: "Admin brought / up to date")) == 1
    expect pat.send(Server.editor.open(launch, "/")).content
      == Content { title: "Both", body: "Meet Nova\nPrice 15\nOpen 9 to 5\nCall 222" }
  })
}

test "the dialog stops once if a version changes, and asks again if a conflict does"
    with test_tabs {
  play(() => {
    pat = story.open_site()
    (launch, fix) = (story.launch(pat), story.fix(pat))
    team.reword(pat, launch, "/", "10", "15")
    team.schedule(pat, fix, march(3))
    tab = pat.open_tab("/studio/bundles/{launch}")
    tab.click("Bring up to date")
    tab.click("Take the incoming one")
    team.reword(pat, fix, "/", "12", "13")
    wait(5s)
    expect tab.is_disabled("Save it") and tab.texts(css(".conflict dd"))[2] == "Price 13"

    tab.click("Take the incoming one")
    team.reword(pat, fix, "/", "111", "222")
    wait(each(0s, 5s))
    tab.click("Save it")
    expect tab.has_text(css("dialog"), "changed since") and is_warned(pat, launch)
    tab.click("Save it")
    expect text(pat, launch) == "Meet Nova|Price 13|Open 9 to 5|Call 222"
  })
}

test "the dialog and the bundle's screen say why a tie stays" with test_tabs {
  play(() => {
    pat = story.open_site()
    (_, hours) = hours_after_sale(pat, "Half price", "Half price till 6")
    tab = joined("ann").open_tab("/studio/bundles/{hours}")
    tab.click("Bring up to date")
    tab.click("Take the incoming one")
    expect tab.count(css("dialog .tie")) == 0
    tab.click("Keep this bundle's")
    why = "since a conflict over a line from Sale was settled by keeping or typing."
    expect tab.has_text(css("dialog .tie"), why)
    tab.click("Save it")
    expect tab.has_text(css(".change .tie"), why) and not tab.is_visible("Bring up to date")
  })
}

test "the tie stays if the sale's line was edited out while a writer had it open" with test_tabs {
  play(() => {
    pat = story.open_site()
    (sale, hours) = (story.sale(pat), team.start_bundle(pat, "Hours", aiming_for: march(8)))
    tab = joined("ann").open_tab("/studio/bundles/{hours}/edit?page=/")
    had_begun = each(true, false)
    if had_begun {
      tab.type("Text", tab.value("Text").replace("9 to 5", "8 to 6"))
    }

    team.reword(pat, sale, "/", "Half price\nPrice 10", "Price 10")
    team.reword(pat, sale, "/", "111", "222")
    wait(5s)
    if had_begun {
      tab.click("Save page")
      tab.click("Keep mine")
    } else {
      tab.type("Text", tab.value("Text").replace("9 to 5", "8 to 6"))
    }

    tab.click("Save page")
    team.cancel(pat, sale)
    bring_up_to_date(pat, hours, "/")
    if had_begun { expect_held(pat, hours, :typed_meanwhile) } else { team.release(pat, hours) }
  })
}

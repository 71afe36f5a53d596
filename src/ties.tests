// A page that's started from a waiting bundle's version builds on that bundle.
import tasks
import test_tabs { BrowserTab, css, role }
import server/scenarios { TestClient, anonymous, wait }
import ./account { joined, signed_in }
import ./bundles
import ./changes
import ./main { play }
import ./page { Content }
import ./people { invited }
import ./releases
import ./story
import ./studio { OpenEditor, open_dialog }
import ./team { builds_on, march, seen, wait_until }
import ./website

with scenarios

// Sale cuts the price on March 5. Hours was started from that, and changes the hours on March 8.
fn sale_then_hours(pat: TestClient) -> (Text, Text) {
  team.release(pat, team.draft(pat, "Home", "/", "Beans $10\nOpen 9 to 5"))
  sale = team.draft(pat, "Sale", "/sale", "Half price")
  team.reword(pat, sale, "/", "$10", "$5")
  team.schedule(pat, sale, march(5))
  hours = team.start_bundle(pat, "Hours", aiming_for: march(8))
  team.reword(pat, hours, "/", "9 to 5", "8 to 6")
  team.schedule(pat, hours, march(8))
  (sale, hours)
}

test "a sale's price doesn't get out in a bundle that was started from it" {
  play(() => {
    pat = signed_in("admin")
    (sale, _) = sale_then_hours(pat)
    _ = team.cancel(pat, sale) fails _
    wait_until(march(5))
    price = team.visitors_read("/")[0]
    wait_until(march(8))
    expect team.visitors_read("/") == [price, "Open 8 to 6"]
  })
}

const too_soon = "/ in “Hours” builds on “Sale”, which has to go live first."
const off_the_schedule = "/ in “Hours” builds on “Sale”, which has to be on the schedule before it."
const discarded = "/ in “Hours” builds on “Sale”, which would no longer have that change."

fn cancel_together(pat: TestClient, ids: [Text]) {
  pat.send(Server.releases.cancel(seen(pat, ids[0]), ids[1..].map(id => seen(pat, id).value)))
}

test "each move that would let the price out early is refused, and changes nothing" {
  play(() => {
    pat = signed_in("admin")
    (sale, hours) = sale_then_hours(pat)
    before = pat.send(Server.bundles.list())
    expect team.cancel(pat, sale) fails e and e.message == off_the_schedule
    expect team.schedule(pat, sale, march(10)) fails e and e.message == too_soon
    expect team.schedule(pat, hours, march(3)) fails e and e.message == too_soon
    expect team.release(pat, hours) fails e and e.message == too_soon
    expect team.discard(pat, sale, "/") fails e and e.message == discarded
    expect team.schedule(pat, hours, march(5)) fails e
      and e.message == "“Sale” and “Hours” would both change / at the same moment."
    expect pat.send(Server.bundles.list()) == before

    wait_until(march(5) - 1m)
    expect team.visitors_read("/") == ["Beans $10", "Open 9 to 5"]
    wait_until(march(5))
    expect team.visitors_read("/") == ["Beans $5", "Open 9 to 5"]
    wait_until(march(8))
    expect team.visitors_read("/") == ["Beans $5", "Open 8 to 6"]
  })
}

test "moves that keep the two in order are accepted" {
  play(() => {
    pat = signed_in("admin")
    (sale, hours) = sale_then_hours(pat)
    team.schedule(pat, sale, march(8) - 1ms)
    team.schedule(pat, sale, march(7))
    team.release(pat, sale)
    wait(1m)
    team.release(pat, hours)
    expect team.visitors_read("/") == ["Beans $5", "Open 8 to 6"]
  })
}

test "a tie outlasts canceling both, checking the page and retyping the price" {
  play(() => {
    pat = signed_in("admin")
    (sale, hours) = sale_then_hours(pat)
    cancel_together(pat, [sale, hours])
    expect team.schedule(pat, hours, march(8)) fails e and e.message == off_the_schedule
    live_page = Content { title: "Home", body: "Beans $10\nOpen 9 to 5" }
    pat.send(Server.changes.accept_base(hours, "/", live_page))
    expect team.schedule(pat, hours, march(8)) fails e and e.message == off_the_schedule
    team.reword(pat, hours, "/", "$5", "$10")
    expect team.schedule(pat, hours, march(8)) fails e and e.message == off_the_schedule

    team.schedule(pat, sale, march(6))
    team.schedule(pat, hours, march(8))
  })
}

test "a draft holds nothing up, and has to start its page again if the sale is deleted" {
  play(() => {
    (pat, ann) = (signed_in("admin"), joined("ann"))
    (sale, hours) = sale_then_hours(pat)
    team.cancel(pat, hours)
    team.cancel(pat, sale)
    pat.send(Server.bundles.delete(seen(pat, sale)))
    expect team.schedule(pat, hours, march(8)) fails e
      and e.message == "/ in “Hours” builds on “Sale”, which has been deleted."

    team.discard(ann, hours, "/")
    team.reword(ann, hours, "/", "9 to 5", "8 to 6")
    team.schedule(pat, hours, march(8))
    wait_until(march(8))
    expect team.visitors_read("/") == ["Beans $10", "Open 8 to 6"]
  })
}

test "a discarded change isn't brought back by another change to the same page" {
  play(() => {
    pat = signed_in("admin")
    (sale, hours) = sale_then_hours(pat)
    team.cancel(pat, hours)
    team.discard(pat, sale, "/")
    team.reword(pat, sale, "/", "$10", "$8")
    expect team.schedule(pat, hours, march(8)) fails e and e.message == discarded
    team.release(pat, sale)
    expect team.release(pat, hours) fails e and e.message == discarded
  })
}

test "a chain of three is only canceled whole, or from its end" {
  play(() => {
    pat = signed_in("admin")
    (sale, hours) = sale_then_hours(pat)
    phone = team.start_bundle(pat, "Phone", aiming_for: march(12))
    team.reword(pat, phone, "/", "8 to 6", "8 to 6\nCall 555-0100")
    team.schedule(pat, phone, march(12))
    expect cancel_together(pat, [sale, hours]) fails e
      and e.message == "/ in “Phone” builds on “Hours”, which has to be on the schedule before it."
    cancel_together(pat, [sale, hours, phone])
  })
}

test "a page builds on the sale if it gets the sale's words through another bundle" {
  play(() => {
    pat = signed_in("admin")
    (_, hours) = sale_then_hours(pat)
    (price, expected): (Str, List<Text>) =
      each(("$5", ["Hours", "Sale"]), ("$5 till 6", ["Hours", "Sale"]), ("$10", ["Hours"]))
    team.reword(pat, hours, "/", "$5", price)
    phone = team.start_bundle(pat, "Phone", aiming_for: march(12))
    team.reword(pat, phone, "/", "8 to 6", "8 to 6\nCall 555-0100")
    expect builds_on(pat, phone) == expected
  })
}

test "a bundle's screen lists the pages that build on it, until it's live" with test_tabs {
  play(() => {
    pat = signed_in("admin")
    (sale, hours) = sale_then_hours(pat)
    phone = team.start_bundle(pat, "Phone", aiming_for: march(12))
    for address in ["/", "/sale"] { team.reword(pat, phone, address, "a", "A") }
    tab = joined("ann").open_tab("/studio/bundles/{sale}")
    expect tab.texts(css(".dependents li")) == ["/ in Hours", "/ in Phone", "/sale in Phone"]
    team.release(pat, sale)
    wait(5s)
    expect tab.count(css(".dependents")) == 0
    tab.visit("/studio/bundles/{hours}")
    expect tab.texts(css(".dependents li")) == ["/ in Phone"]
  })
}

test "an edit of a page that a waiting bundle adds builds on that bundle too" {
  play(() => {
    (pat, ann) = (signed_in("admin"), joined("ann"))
    (_, hours) = sale_then_hours(pat)
    team.cancel(pat, hours)
    team.reword(ann, hours, "/sale", "Half", "Low")
    expect team.release(pat, hours) fails e and e.message == too_soon
    team.discard(ann, hours, "/")
    expect team.release(pat, hours) fails e
      and e.message == "/sale in “Hours” builds on “Sale”, which has to go live first."
    expect team.visitors_read("/sale").is_empty()
  })
}

test "a draft that aims for the sale's very moment starts from the sale's version" with test_tabs {
  play(() => {
    pat = story.open_site()
    _ = story.sale(pat)
    dates = team.start_bundle(pat, "Dates", aiming_for: march(5))
    tab = pat.open_tab("/studio/bundles/{dates}/edit?page=/")
    expect tab.value("Text") == "Welcome\nHalf price\nPrice 10\nOpen 9 to 5\nCall 111"
    tab.type("Text", tab.value("Text").replace("Call 111", "Call 222"))
    tab.click("Save page")
    expect builds_on(pat, dates) == ["Sale"]
    expect team.schedule(pat, dates, march(5)) fails e
      and e.message == "“Sale” and “Dates” would both change / at the same moment."
    team.carrying(pat, dates, :at(march(6)))
    expect not story.is_warned(pat, dates)
  })
}

test "removing a waiting bundle's page builds on nothing" {
  play(() => {
    pat = signed_in("admin")
    (sale, hours) = sale_then_hours(pat)
    ending = team.start_bundle(pat, "Ending", aiming_for: march(12))
    pat.send(Server.changes.remove_page(ending, "/sale"))
    team.schedule(pat, ending, march(12))
    cancel_together(pat, [sale, hours])
    expect pat.send(Server.bundles.list()).map(it => it.status)
      == [:released, :draft, :draft, :scheduled]
  })
}

test "if one publisher cancels the sale while another schedules the hours, only one succeeds" {
  play(() => {
    (pat, quin) = (signed_in("admin"), invited("quin", :publisher).0)
    (sale, hours) = sale_then_hours(pat)
    team.cancel(pat, hours)
    racing = [
      (copy pat, Server.releases.cancel(seen(pat, sale), [])),
      (copy quin, Server.releases.schedule(seen(quin, hours), [], march(8))),
    ]

    simulate(only: [], () => {
      replies = tasks.map_index(2, i => racing[i].0.post_call(racing[i].1))
      expect replies.count(reply => reply.status() == 200) == 1
      expect replies.count(reply => reply.contains(off_the_schedule)) == 1
    })
  })
}

test "the publisher's dialog names a tie that a move would break" with test_tabs {
  play(() => {
    pat = signed_in("admin")
    tab = open_dialog(pat, sale_then_hours(pat).0, "Move…", day: 10)
    tab.click("Carry changes forward")
    expect tab.texts(css("dialog .problems p")) == ["/ in Hours builds on Sale"]
    expect tab.texts(css("dialog .problems small"))
      == ["Sale has to go live first, and its time is Wed, Mar 10, 2027, 12:00 PM."]
    expect tab.is_disabled("Set this time") and not tab.screen().contains("You can add")
    tab.type("Release time", "2027-03-07T12:00")
    tab.click("Set this time")

    tab.click("Cancel release…")
    tab.click("Carry changes forward")
    expect tab.texts(css("dialog .problems small"))
      == ["Sale has to be on the schedule, and go live first."]
    expect tab.is_disabled("Take it off")
    expect tab.is_visible("You can add Hours under “Together with”, and take them off together.")
    tab.type("Together with", "ho")
    tab.click(role(:option, "Hours"))
    expect not tab.screen().contains("You can add")
    tab.click("Take it off")
    expect pat.send(Server.bundles.list()).map(it => it.status) == [:released, :draft, :draft]
  })
}

test "the editor and the bundle's screen say what a page builds on, until that's live"
    with test_tabs {
  play(() => {
    pat = signed_in("admin")
    (sale, hours) = sale_then_hours(pat)
    tab = joined("ann")
      .open_tab("/studio/bundles/{hours}{each("", "/edit?page=/", "/edit?page=/sale")}")
    expect tab.texts(css(".tie")) == [
      "This page builds on Sale. Sale has to go live first, and its time is Fri, Mar 5, 2027, 12:00 PM.",
    ]
    team.release(pat, sale)
    wait(5s)
    expect tab.count(css(".tie")) == 0
  })
}

test "a bundle's screen says to discard a change whose source is gone" with test_tabs {
  play(() => {
    pat = signed_in("admin")
    (sale, hours) = sale_then_hours(pat)
    cancel_together(pat, [sale, hours])
    team.discard(pat, sale, "/")
    tab = joined("ann").open_tab("/studio/bundles/{hours}")
    way_out = "To schedule Hours, first discard its change to /, unless bringing it up to date takes those words out."
    expect tab.texts(css(".problems small"))
      == ["That change has been discarded from Sale. {way_out}"]

    pat.send(Server.bundles.delete(seen(pat, sale)))
    tab.click("I've checked")
    expect tab.texts(css(".tie")) == ["This page builds on Sale. Sale has been deleted. {way_out}"]
    tab.click("Discard /")
    tab.click("Discard it")
    tab.visit("/studio/bundles/{hours}/edit?page=/")
    expect tab.value("Text") == "Beans $10\nOpen 9 to 5" and tab.count(css(".tie")) == 0
  })
}

test "a fix that's started from the live page builds on nothing" with test_tabs {
  play(() => {
    pat = signed_in("admin")
    _ = sale_then_hours(pat)
    typo = team.start_bundle(pat, "Typo")
    team.reword(pat, typo, "/", "Open", "Opens")
    tab = pat.open_tab("/studio/bundles/{typo}")
    expect tab.count(css(".tie")) == 0
    tab.click("Release now…")
    tab.click("Carry changes forward")
    expect tab.texts(css(".overwrite"))
      == ["Sale would replace the version of / from Typo, and wasn't written from it."]
    tab.click("Go live")
    expect team.visitors_read("/") == ["Beans $10", "Opens 9 to 5"]
  })
}

test "a later edit of the sale's page is accepted, and only brings a warning" with test_tabs {
  play(() => {
    pat = signed_in("admin")
    (sale, hours) = sale_then_hours(pat)
    team.reword(pat, sale, "/", "$5", "$6")
    tab = pat.open_tab("/studio/bundles/{hours}")
    expect tab.has_text(css(".overwrite"), "This replaces the version from Sale")
    expect team.cancel(pat, sale) fails e and e.message == off_the_schedule
  })
}

// Sale is scheduled, and Hours is a draft with no changes.
fn sale_then_empty_hours(pat: TestClient) -> (Text, Text) {
  (sale, hours) = sale_then_hours(pat)
  team.cancel(pat, hours)
  team.discard(pat, hours, "/")
  (sale, hours)
}

test "a page that's saved from the editor builds on the sale once" with test_tabs {
  play(() => {
    pat = signed_in("admin")
    (_, hours) = sale_then_empty_hours(pat)
    tab = pat.open_tab("/studio/bundles/{hours}/edit?page=/")
    tab.type("Text", "Beans $5\nOpen 8 to 6")
    tab.click("Save page")
    expect tab.address() == "/studio/bundles/{hours}" and tab.count(css(".tie")) == 1
    expect pat.send(Server.releases.foresee([hours], :now)).broken_ties.size == 1
  })
}

test "a page still builds on a sale that was canceled while the writer typed" with test_tabs {
  play(() => {
    pat = signed_in("admin")
    (sale, hours) = sale_then_empty_hours(pat)
    tab = joined("ann").open_tab("/studio/bundles/{hours}/edit?page=/")
    expect tab.value("Text") == "Beans $5\nOpen 9 to 5"
    tab.type("Text", "Beans $5\nOpen 8 to 6")
    team.cancel(pat, sale)
    wait(each(0s, 5s))
    tab.click("Save page")
    tab.click("Keep mine")
    expect tab.is_visible(
      "You started from the version in “Sale”, so this page still builds on that bundle."
    )
    tab.click("Save page")
    expect team.release(pat, hours) fails e and e.message == off_the_schedule

    team.schedule(pat, sale, march(6))
    team.schedule(pat, hours, march(8))
  })
}

test "taking back the typing doesn't end the tie while the sale's words are still there"
    with test_tabs {
  play(() => {
    pat = signed_in("admin")
    (sale, hours) = sale_then_empty_hours(pat)
    tab = joined("ann").open_tab("/studio/bundles/{hours}/edit?page=/")
    tab.type("Text", "Beans $5\nOpen 8 to 6")
    team.cancel(pat, sale)
    tab.click("Save page")
    tab.type("Text", "Beans $5\nOpen 9 to 5")
    expect tab.value("Text") == "Beans $5\nOpen 9 to 5"
    tab.type("Text", "Beans $5\nOpen 8 to 7")
    tab.click("Keep mine")
    tab.click("Save page")
    expect team.release(pat, hours) fails e and e.message == off_the_schedule
  })
}

test "a writer who starts over from the live page builds on nothing" with test_tabs {
  play(() => {
    pat = signed_in("admin")
    (sale, hours) = sale_then_empty_hours(pat)
    tab = joined("ann").open_tab("/studio/bundles/{hours}/edit?page=/")
    had_begun = each(false, true)
    if had_begun { tab.type("Text", "Beans $5\nOpen 8 to 6") }
    team.cancel(pat, sale)
    wait(5s)
    if had_begun {
      tab.click("Save page")
      tab.click("Use theirs")
    }

    expect tab.value("Text") == "Beans $10\nOpen 9 to 5"
    tab.type("Text", "Beans $10\nOpen 8 to 6")
    tab.click("Save page")
    team.release(pat, hours)
    expect team.visitors_read("/") == ["Beans $10", "Open 8 to 6"]
  })
}

test "a reload keeps a typed title and its tie, if the sale is still scheduled" with test_tabs {
  play(() => {
    pat = signed_in("admin")
    (_, hours) = sale_then_empty_hours(pat)
    tab = joined("ann").open_tab("/studio/bundles/{hours}/edit?page=/")
    tab.set_allowed(:dialogs, true)
    tab.type("Title", "Welcome")
    tab.reload()
    expect tab.value("Title") == "Welcome"
    tab.click("Save page")
    expect team.release(pat, hours) fails e and e.message == too_soon
  })
}

table EditorField | label: Str {
  text            | "Text"
  title           | "Title"
}

type EditorStep =
  | add_to(EditorField)
  | toggle_sale
  | save
  | keep_mine
  | use_theirs
  | discard
  | reload
  | reopen
  | go_offline
  | go_online

type EditorSteps = List<EditorStep> where it.size <= 8

// The writer only ever adds to what the editor gave them, so any "$5" was copied by the app.
fn expect_price_stays_in(steps: [EditorStep]) {
  play(() => {
    (pat, ann) = (signed_in("admin"), joined("ann"))
    (sale, hours) = sale_then_empty_hours(pat)
    team.edit_page(pat, sale, "/", Content { title: "$5", body: "$5" })
    var editing = OpenEditor(ann, hours), is_on = true
    finish: List<EditorStep> = [:go_online, :save, :keep_mine, :save]
    for step in steps + finish {
      match step {
        :add_to(field) => editing.tab.type(field.label, "{editing.tab.value(field.label)}!")
        :toggle_sale => {
          if is_on { team.cancel(pat, sale) } else { team.schedule(pat, sale, march(5)) }
          is_on = not is_on
        }
        :save => editing.save()
        :keep_mine => editing.answer_all("Keep mine")
        :use_theirs => editing.answer_all("Use theirs")
        :discard => _ = team.discard(pat, hours, "/") fails _
        :reload => editing.reload()
        :reopen => editing.reopen()
        :go_offline => editing.go_offline()
        :go_online => editing.go_online()
      }

      editing.settle()
    }

    if is_on { team.cancel(pat, sale) }
    _ = team.release(pat, hours) fails _
    expect not anonymous().post_call(Server.website.read("/")).contains("$5")
    expect team.visitors_read("/")[0] == "Beans $10"
  })
}

test "whatever happens while the editor is open, a canceled sale's price stays in" (
  first: EditorSteps,
  field: EditorField,
  then: EditorSteps,
) with test_tabs {
  set_time_limit(5m)
  expect_price_stays_in(first + [:add_to(field), :toggle_sale] + then)
}

test "typing that the browser has kept doesn't come back without its tie" with test_tabs {
  set_time_limit(5m)

  // The editor has the sale's words from the start, or gets them before or after some typing.
  beginnings: List<List<EditorStep>> = [
    [],
    [:toggle_sale, :reload, :toggle_sale],
    [:toggle_sale, :reload, :add_to(:title), :toggle_sale, :save, :use_theirs],
  ]

  field = each(EditorField.text, :title)
  var steps = beginnings[each(0..3)] + [:add_to(field), :toggle_sale]
  if each(false, true) { steps += [:save, :keep_mine, :add_to(field)] }
  steps.push(each(:reload, :reopen))
  expect_price_stays_in(steps)
}

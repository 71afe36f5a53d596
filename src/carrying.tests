import calls { Seen }
import tasks
import test_tabs { BoundingBox, css, role }
import server/scenarios
import server/scenarios { TestClient, wait }
import ./account { joined }
import ./bundle { Happening }
import ./bundles
import ./changes
import ./editor
import ./main { play }
import ./page { Body }
import ./people { invited }
import ./releases
import ./releases { Timing }
import ./review
import ./story { is_warned, live_text, text }
import ./studio { open_dialog }
import ./team { builds_on, carrying, march, seen, wait_until }

with scenarios

fn outline(pat: TestClient, id: Text, timing: Timing) -> Outline {
  pat.send(Server.releases.foresee([id], timing, is_carrying: true)).carry else panic("it's on")
}

fn left(pat: TestClient, id: Text, timing: Timing) -> List<Text> {
  outline(pat, id, timing).left.map(it => "{it.address} in {it.bundle.name}: {it.obstacle.name}")
}

test "a fix that's released now is carried into a waiting launch, and into no draft" {
  play(() => {
    (pat, ann) = (story.open_site(), joined("ann"))
    (launch, ready) = (story.launch(pat), team.start_bundle(ann, "Title"))
    story.retitle(ann, ready, "Hello")
    ann.send(Server.bundles.set_ready(seen(ann, ready), true))
    untouched = seen(ann, ready).value
    carrying(pat, story.fix(pat), :now)

    expect live_text() == "Welcome|Price 12|Open 9 to 5|Call 111"
    expect not is_warned(pat, launch) and builds_on(pat, launch).is_empty()
    expect pat.send(Server.review.of(launch)).activity[0].happening == Happening.carried_into(["/"])
    expect seen(ann, ready).value == untouched
    wait_until(march(10))
    expect live_text() == "Meet Nova|Price 12|Open 9 to 5|Call 111"
  })
}

test "a page with a conflict is named and left, and doesn't stop the release" {
  play(() => {
    pat = story.open_site()
    (launch, fix) = (story.launch(pat), story.fix(pat))
    team.reword(pat, launch, "/", "10", "15")
    team.reword(pat, fix, "/", "111", "222")
    untouched = seen(pat, launch).value
    expect left(pat, fix, :now) == ["/ in Launch: conflict"]
    carrying(pat, fix, :now)
    expect seen(pat, launch).value == untouched and is_warned(pat, launch)
  })
}

test "a waiting fix is carried in, carried again once it's edited, and taken out" {
  play(() => {
    pat = story.open_site()
    (launch, fix) = (story.launch(pat), story.fix(pat))
    carrying(pat, fix, :at(march(3)))
    expect text(pat, launch) == "Meet Nova|Price 12|Open 9 to 5|Call 111"
    expect builds_on(pat, launch) == ["Fix"]
    expect pat.send(Server.review.of(fix)).built_on_by.map(it => it.later.name) == ["Launch"]

    price = each("13", "10")
    team.reword(pat, fix, "/", "12", price)
    if each(true, false) {
      team.carry_forward(pat, fix)
      expect text(pat, launch) == "Meet Nova|Price {price}|Open 9 to 5|Call 111"
    }

    if not text(pat, launch).contains("Price 10") {
      expect team.cancel(pat, fix) fails e and e.message.contains("“Launch” builds on “Fix”")
    }

    carrying(pat, fix, :canceled)
    expect text(pat, launch) == "Meet Nova|Price 10|Open 9 to 5|Call 111"
    expect builds_on(pat, launch).is_empty()
  })
}

test "a canceled sale is taken out of each page that builds on it" {
  play(() => {
    pat = story.open_site()
    (sale, hours, phone) = (story.sale(pat), story.hours(pat), story.phone(pat))
    carrying(pat, sale, :canceled)
    expect text(pat, hours) == "Welcome|Price 10|Open 8 to 6|Call 111"
    expect text(pat, phone) == "Welcome|Price 10|Open 8 to 6|Call 222"
    expect builds_on(pat, hours).is_empty() and builds_on(pat, phone) == ["Hours"]
    expect text(pat, sale).contains("Half price")
  })
}

test "canceling a sale is refused if a page has changed the sale's line" {
  play(() => {
    pat = story.open_site()
    (sale, _, phone) = (story.sale(pat), story.hours(pat), story.phone(pat))
    team.reword(pat, phone, "/", "Half price", "Half price, call us")
    before = pat.send(Server.bundles.list())
    expect carrying(pat, sale, :canceled) fails e
      and e.message == "/ in “Phone” builds on “Sale”, which has to be on the schedule before it."
    expect pat.send(Server.bundles.list()) == before
  })
}

test "a draft holds nothing up, and loses the sale's line as it's scheduled" {
  play(() => {
    pat = story.open_site()
    (sale, _) = (story.sale(pat), story.hours(pat))
    phone = story.editing(pat, "Phone", march(12), "111", "222")
    carrying(pat, sale, :canceled)
    expect team.schedule(pat, phone, march(12)) fails e and e.message.contains("builds on “Sale”")
    carrying(pat, phone, :at(march(12)))
    expect text(pat, phone) == "Welcome|Price 10|Open 8 to 6|Call 222"
  })
}

test "a page that goes ahead of the sale loses its line, and the sale gets the page's" {
  play(() => {
    pat = story.open_site()
    (sale, hours) = (story.sale(pat), story.hours(pat))
    expect team.release(pat, hours) fails e and e.message.contains("builds on “Sale”")
    carrying(pat, hours, :now)
    expect live_text() == "Welcome|Price 10|Open 8 to 6|Call 111"
    expect builds_on(pat, sale).is_empty()
    wait_until(march(5))
    expect live_text() == "Welcome|Half price|Price 10|Open 8 to 6|Call 111"
  })
}

test "a sale that's moved behind a page builds on it, in place of the other way round" {
  play(() => {
    pat = story.open_site()
    (sale, hours, phone) = (story.sale(pat), story.hours(pat), story.phone(pat))
    carrying(pat, sale, :at(march(9)))
    expect text(pat, hours) == "Welcome|Price 10|Open 8 to 6|Call 111"
    expect text(pat, sale) == "Welcome|Half price|Price 10|Open 8 to 6|Call 111"
    expect [hours, sale, phone].map(id => builds_on(pat, id)) == [[], ["Hours"], ["Hours", "Sale"]]
  })
}

test "a page builds on a fix that reaches it through another bundle" {
  play(() => {
    pat = story.open_site()
    (_, hours, fix) = (story.sale(pat), story.hours(pat), story.fix(pat))
    carrying(pat, fix, :at(march(3)))
    expect builds_on(pat, hours) == ["Sale", "Fix"]
    team.reword(pat, hours, "/", "Price 12", "Price 12 each")
    expect carrying(pat, fix, :canceled) fails e and e.message.contains("“Hours” builds on “Fix”")
  })
}

test "a line that a waiting bundle removes doesn't go early either" {
  play(() => {
    pat = story.open_site()
    (launch, trim) = (story.launch(pat), story.editing(pat, "Trim", none, "\nCall 111", ""))
    carrying(pat, trim, :at(march(3)))
    carrying(pat, story.fix(pat), :now)
    expect builds_on(pat, launch) == ["Trim"]
    carrying(pat, launch, :now)
    expect live_text() == "Meet Nova|Price 12|Open 9 to 5|Call 111"
  })
}

test "a link that carrying would break stops the release" {
  play(() => {
    pat = story.open_site()
    (launch, fix) = (story.launch(pat), story.fix(pat))
    pat.send(Server.changes.remove_page(launch, "/shop"))
    team.reword(pat, fix, "/", "111", "111\n[Shop](/shop)")
    problems = pat.send(Server.releases.foresee([fix], :now, is_carrying: true)).problems
    expect problems.map(it => (it.since, it.from, it.to)) == [(some(march(10)), "/", "/shop")]

    refusal = "That would break 1 link. / links to /shop, which “Launch” removes."
    before = pat.send(Server.bundles.list())
    expect carrying(pat, fix, :now) fails e and e.message == refusal
    expect pat.send(Server.bundles.list()) == before
    team.release(pat, fix)
    expect team.bring_up_to_date(pat, launch, "/") fails e and e.message == refusal
    expect team.carry_forward(pat, fix) fails e and e.message == refusal
  })
}

test "carrying is refused if what was shown is no longer what would be saved" {
  play(() => {
    pat = story.open_site()
    (launch, fix) = (story.launch(pat), story.fix(pat))
    shown = Seen.of(some(outline(pat, fix, :now).stamp))
    match each(0..3) {
      0 => team.reword(pat, launch, "/", "111", "222")
      1 => team.reword(pat, launch, "/", "10", "15")
      else => _ = story.phone(pat)
    }

    before = pat.send(Server.bundles.list())
    expect pat.send(Server.releases.release_now(seen(pat, fix), [], carry: shown)) fails e
      and e.code == "changed_elsewhere"
    expect pat.send(Server.bundles.list()) == before
  })
}

fn shop(body: Str) -> Content { Content { title: "Shop", body: Body.of(body) else never } }

test "a page that would be too long is named and left, and the rest is carried" {
  play(() => {
    pat = story.open_site()
    (long, stock) = ("x".repeat(19_000), team.start_bundle(pat, "Stock"))
    team.edit_page(pat, stock, "/shop", shop(long))
    team.release(pat, stock)
    (launch, fix) = (story.launch(pat), story.fix(pat))
    team.edit_page(pat, launch, "/shop", shop("{"a".repeat(799)}\n{long}"))
    team.edit_page(pat, fix, "/shop", shop("{long}\n{"b".repeat(799)}"))
    expect left(pat, fix, :now) == ["/shop in Launch: too_long"]
    carrying(pat, fix, :now)
    expect text(pat, launch).contains("Price 12")
    expect pat.send(Server.editor.open(launch, "/shop")).content
      == shop("{"a".repeat(799)}\n{long}")
  })
}

test "only a publisher carries from a bundle's screen, and only into what's still to come" {
  play(() => {
    (pat, ann) = (story.open_site(), joined("ann"))
    (sale, launch, fix) = (story.sale(pat), story.launch(pat), story.fix(pat))
    expect team.carry_forward(pat, fix) fails e
      and e.message == "This bundle isn't on the schedule."
    team.release(pat, fix)
    shown = Seen.of(pat.send(Server.releases.foresee_carry(fix)).carry.map(it => it.stamp))
    expect ann.send(Server.releases.carry_forward(fix, shown)) fails e and e.kind is :forbidden

    wait_until(march(5))
    expect pat.send(Server.releases.carry_forward(fix, shown)) fails e
      and e.code == "changed_elsewhere"
    team.carry_forward(pat, fix)
    expect text(pat, sale).contains("Price 10") and text(pat, launch).contains("Price 10")
  })
}

test "if two publishers each release a fix at once, the launch loses neither that's accepted" {
  play(() => {
    (pat, quin) = (story.open_site(), invited("quin", :publisher).0)
    (launch, fix) = (story.launch(pat), story.fix(pat))
    other = story.editing(pat, "Number", none, "111", "222")
    racing = [(copy pat, fix, 3), (copy quin, other, 4)].map(((who, id, day)) => {
      shown = Seen.of(some(outline(who, id, :at(march(day))).stamp))
      (copy who, Server.releases.schedule(seen(who, id), [], march(day), carry: shown))
    })

    simulate(only: [], () => {
      replies = tasks.map_index(2, i => racing[i].0.post_call(racing[i].1))
      expect replies.count(reply => reply.status() == 200) == 1
      expect replies.count(reply => reply.contains("changed since")) == 1
      expect text(pat, launch).contains("Price 12") == (replies[0].status() == 200)
      expect text(pat, launch).contains("Call 222") == (replies[1].status() == 200)
    })
  })
}

test "a move and its carried pages are saved together, even if the server is killed" {
  play(() => {
    pat = story.open_site()
    (sale, hours, phone) = (story.sale(pat), story.hours(pat), story.phone(pat))
    shown = Seen.of(some(outline(pat, sale, :canceled).stamp))
    canceling = Server.releases.cancel(seen(pat, sale), [], carry: shown)
    simulate(only: [:crash, :power_loss], () => { _ = pat.post_call(canceling) })
    is_on = pat.send(Server.review.of(sale)).summary.status is :scheduled
    for id in [hours, phone] { expect text(pat, id).contains("Half price") == is_on }
  })
}

const switch = "Carry changes forward"

test "the dialog shows each page as it would become, and changes none with the switch off"
    with test_tabs {
  play(() => {
    pat = story.open_site()
    (launch, _, fix) = (story.launch(pat), story.phone(pat), story.fix(pat))
    tab = open_dialog(pat, fix, "Release now…")
    expect tab.is_checked(switch) and tab.count(css(".overwrite")) == 0
    expect tab.texts(css(".carried-page h3")) == ["/ in Launch", "/ in Phone"]
    expect tab.texts(css(".carried-page del")) == ["10", "10"]
    expect tab.texts(css(".carried-page ins")) == ["12", "12"]

    tab.click(switch)
    expect tab.count(css(".carried-page")) == 0 and tab.count(css("dialog .overwrite")) == 1
    is_on = each(true, false)
    if is_on { tab.click(switch) }
    tab.click("Go live")
    expect tab.is_visible("Went live") and text(pat, launch).contains("Price 12") == is_on
    tab.visit("/studio/bundles/{launch}")
    expect tab.count(css(".activity p", text: "Admin carried changes forward into /"))
      == if is_on { 1 } else { 0 }
  })
}

test "the switch is only there if it has something to do at the chosen time" with test_tabs {
  play(() => {
    pat = story.open_site()
    (launch, fix) = (story.launch(pat), story.fix(pat))
    tab = open_dialog(pat, launch, "Move…")
    expect tab.count(role(:switch)) == 0 and tab.is_enabled("Set this time")

    tab.visit("/studio/bundles/{fix}")
    tab.click("Schedule…")
    expect tab.count(role(:switch)) == 0
    tab.type("Release time", "2027-03-11T12:00")
    expect tab.texts(css(".carried-page h3")) == ["/ in Fix"]
    tab.type("Release time", "2027-03-03T12:00")
    expect tab.texts(css(".carried-page h3")) == ["/ in Launch"]
    expect tab.has_text(css(".carried-page .tie"), "builds on Fix")
    tab.press_in("Release time", "enter")
    expect tab.is_visible("Goes live") and tab.texts(css(".dependents li")) == ["/ in Launch"]
  })
}

test "the dialog names a page that's left, and the tie that then stops a cancel" with test_tabs {
  play(() => {
    pat = story.open_site()
    (sale, _, phone) = (story.sale(pat), story.hours(pat), story.phone(pat))
    team.reword(pat, phone, "/", "Half price", "Half price, call us")
    tab = open_dialog(pat, sale, "Cancel release…")
    expect tab.texts(css(".left-page")) == [
      "/ in Phone is left as it is, with its warning. It has a conflict: “Half price, call us” against nothing.",
    ]
    expect tab.texts(css("dialog .problems p")) == ["/ in Phone builds on Sale"]
    expect tab.is_disabled("Take it off")
  })
}

test "the dialog stops once if a page that it showed is edited" with test_tabs {
  play(() => {
    pat = story.open_site()
    (launch, fix) = (story.launch(pat), story.fix(pat))
    tab = open_dialog(pat, fix, "Release now…")
    team.reword(invited("quin", :publisher).0, each(launch, fix), "/", "111", "222")
    before = pat.send(Server.bundles.list())
    wait(each(0s, 5s))
    tab.click("Go live")
    expect tab.has_text(css("dialog"), "changed since")
      and pat.send(Server.bundles.list()) == before
    tab.click("Go live")
    expect text(pat, launch) == "Meet Nova|Price 12|Open 9 to 5|Call 222"
  })
}

test "a publisher carries forward from a scheduled or a live bundle's screen" with test_tabs {
  play(() => {
    pat = story.open_site()
    (launch, fix) = (story.launch(pat), story.fix(pat))
    tab = pat.open_tab("/studio/bundles/{fix}")
    expect not tab.is_visible("{switch}…")
    if each(true, false) { team.release(pat, fix) } else { team.schedule(pat, fix, march(3)) }
    expect not joined("ann").open_tab("/studio/bundles/{fix}").is_visible("{switch}…")

    wait(5s)
    tab.click("{switch}…")
    expect tab.texts(css(".carried-page ins")) == ["12"]
    team.reword(pat, launch, "/", "111", "222")
    wait(5s)
    tab.click("Carry them")
    expect tab.has_text(css("dialog"), "changed since") and is_warned(pat, launch)
    tab.click("Carry them")
    expect text(pat, launch) == "Meet Nova|Price 12|Open 9 to 5|Call 222"
    tab.click("{switch}…")
    expect tab.is_disabled("Carry them") and tab.has_text(css("dialog"), "no scheduled page")
  })
}

test "a bundle under “Together with” has its addresses carried too" with test_tabs {
  play(() => {
    pat = story.open_site()
    prices = team.start_bundle(pat, "Prices")
    team.edit_page(pat, prices, "/shop", shop("Beans 5\nMugs 8"))
    team.release(pat, prices)
    (launch, stock) = (story.launch(pat), team.start_bundle(pat, "Stock"))
    team.reword(pat, launch, "/shop", "Mugs 8", "Mugs 9")
    team.reword(pat, stock, "/shop", "Beans 5", "Beans 6")
    before = pat.send(Server.review.of(launch)).activity

    tab = open_dialog(pat, story.fix(pat), "Release now…")
    expect tab.texts(css(".carried-page h3")) == ["/ in Launch"]
    tab.type("Together with", "Stock")
    tab.click(role(:option, "Stock"))
    expect tab.texts(css(".carried-page h3")) == ["/ in Launch", "/shop in Launch"]
    tab.click("Go live")
    expect text(pat, launch) == "Meet Nova|Price 12|Open 9 to 5|Call 111"
    expect pat.send(Server.editor.open(launch, "/shop")).content == shop("Beans 6\nMugs 9")
    after = pat.send(Server.review.of(launch))
    expect after.overwrites.is_empty() and after.activity[1..] == before
    expect after.activity[0].happening == Happening.carried_into(["/", "/shop"])
  })
}

test "carrying from a later bundle's screen brings an earlier one up to date first" with test_tabs {
  play(() => {
    pat = story.open_site()
    (launch, phone) = (story.launch(pat), story.phone(pat))
    team.release(pat, story.fix(pat))
    expect is_warned(pat, launch) and not is_warned(pat, phone)

    tab = open_dialog(pat, phone, "{switch}…")
    expect tab.texts(css(".carried-page h3")) == ["/ in Launch", "/ in Phone"]
    tab.click("Carry them")
    expect text(pat, launch) == "Meet Nova|Price 12|Open 9 to 5|Call 111"
    expect text(pat, phone) == "Meet Nova|Price 12|Open 9 to 5|Call 222"
    expect not is_warned(pat, launch) and not is_warned(pat, phone)
    expect builds_on(pat, phone) == ["Launch"]
  })
}

test "the dialog counts a page's conflicts, and nothing is carried past it" with test_tabs {
  play(() => {
    pat = story.open_site()
    launch = story.launch(pat)
    team.reword(pat, launch, "/", "Price 10", "Price 15")
    (phone, fix) = (story.phone(pat), story.fix(pat))
    team.reword(pat, fix, "/", "Welcome", "Hello")
    untouched = seen(pat, phone).value

    tab = open_dialog(pat, fix, "Release now…")
    expect tab.texts(css(".left-page")) == [
      "/ in Launch is left as it is, with its warning. It has 2 conflicts, such as “Meet Nova” against “Hello”.",
    ]
    expect tab.count(css(".carried-page")) == 0
    tab.click("Go live")
    expect tab.is_visible("Went live") and is_warned(pat, launch)
    expect seen(pat, phone).value == untouched and not is_warned(pat, phone)
  })
}

test "a fix that was carried as it was released has nothing more to carry" with test_tabs {
  play(() => {
    pat = story.open_site()
    (_, fix) = (story.launch(pat), story.fix(pat))
    carrying(pat, fix, :now)
    tab = open_dialog(pat, fix, "{switch}…")
    expect tab.is_visible("There's no scheduled page to bring up to date at its addresses.")
    expect tab.is_disabled("Carry them")
  })
}

test "unfolding a carried page's text doesn't release the bundle" with test_tabs {
  play(() => {
    pat = story.open_site()
    _ = story.launch(pat)
    tab = pat.open_tab("/studio/bundles/{story.editing(pat, "Number", none, "111", "222")}")
    tab.click("Release now…")
    tab.click(css(".carried-page button"))
    expect tab.has_text(css(".carried-page"), "Meet Nova") and tab.is_visible("Not scheduled")
  })
}

fn is_within(inner: BoundingBox, top: F64, bottom: F64) -> Bool {
  top <= inner.y and inner.y + inner.height <= bottom
}

test "with two carried pages, the dialog's buttons stay in view and cover neither" with test_tabs {
  set_time_limit(2m)
  play(() => {
    pat = story.open_site()
    (_, _, fix) = (story.launch(pat), story.phone(pat), story.fix(pat))
    tab = pat.open_tab("/studio/bundles/{fix}")
    tab.resize(each(1280, 390), 800)
    tab.click("Release now…")
    wait(1s)
    expect tab.texts(css(".carried-page h3")) == ["/ in Launch", "/ in Phone"]
    frame = tab.bounding_box(css("dialog"))
    expect is_within(frame, 0.0, 800.0) and not tab.overflows_horizontally(css("dialog"))
    for button in ["Close", "Go live"] {
      expect is_within(tab.bounding_box(button), frame.y, frame.y + frame.height)
    }

    // Each page can be scrolled to where all of it shows, above the buttons.
    for i in 0..2 {
      tab.scroll_by(
        css("dialog"),
        0.0,
        tab.bounding_boxes(css(".carried-page"))[i].y - frame.y - 50.0,
      )
      wait(1s)
      buttons = tab.bounding_box(css("dialog footer"))
      expect is_within(tab.bounding_boxes(css(".carried-page"))[i], frame.y, buttons.y)
      expect is_within(tab.bounding_box("Go live"), frame.y, frame.y + frame.height)
    }
  })
}

test "a refusal is in view too, though the dialog wasn't scrolled to press its button"
    with test_tabs {
  set_time_limit(2m)
  play(() => {
    pat = story.open_site()
    (launch, _, fix) = (story.launch(pat), story.phone(pat), story.fix(pat))
    tab = pat.open_tab("/studio/bundles/{fix}")
    tab.resize(each(1280, 390), 800)
    tab.click("Release now…")
    team.reword(pat, launch, "/", "Nova", "Vega")
    tab.click("Go live")
    wait(1s)
    (refusal, buttons) =
      (tab.bounding_box(css("dialog .form-error")), tab.bounding_box(css("dialog footer")))
    frame = tab.bounding_box(css("dialog"))
    expect is_within(refusal, frame.y, frame.y + frame.height) and not refusal.overlaps(buttons)
  })
}

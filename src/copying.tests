// Starting a new page as a copy of another.
import tasks
import test_tabs { BrowserTab, css, role }
import server/scenarios
import server/scenarios { TestClient, anonymous, wait }
import ./account { joined, signed_in }
import ./bundle { ChangeKind, Happening }
import ./bundles
import ./changes
import ./editor
import ./main { play }
import ./page { Body, Content }
import ./releases { Timing }
import ./review
import ./team { builds_on, copy_page, march, seen, visitors_read }
import ./website

with scenarios

const spring = Content {
  title: "Spring sale",
  menu_label: "Sale",
  body: "## Big savings\nEnds May 1\n[Shop](/shop)",
}

// /, /shop and /spring are live. Returns a publisher, a writer and the empty draft Autumn.
fn spring_then_autumn() -> (TestClient, TestClient, Text) {
  (pat, ann) = (signed_in("admin"), joined("ann"))
  first = team.draft(pat, "Home", "/")
  team.add_page(pat, first, "/shop", "Shop", "Open daily")
  team.add_page(pat, first, "/spring", "Spring sale")
  team.edit_page(pat, first, "/spring", spring)
  team.release(pat, first)
  (pat, ann, team.start_bundle(ann, "Autumn"))
}

fn opened(member: TestClient, id: Str, address: Str) -> Content {
  member.send(Server.editor.open(id, address)).content
}

// Returns why the copy is refused, once it has seen that the bundle is as it was.
fn refusal(member: TestClient, id: Str, from: Str, to: Str) -> Text {
  before = member.send(Server.review.of(id))
  copy_page(member, id, from, to) catch e {
    expect member.send(Server.review.of(id)) == before
    return e.message
  }

  "It was accepted."
}

test "a copy has the text but no menu label, and is the bundle's only change" {
  play(() => {
    (pat, ann, autumn) = spring_then_autumn()
    copy_page(ann, autumn, "/spring", "/autumn", title: "Autumn sale")
    expect opened(ann, autumn, "/autumn") == Content { title: "Autumn sale", body: spring.body }
    shown = ann.send(Server.review.of(autumn))
    expect shown.differences.map(it => "{it.kind.name} {it.address}") == ["addition /autumn"]
    expect shown.activity[0].happening == Happening.copied("/spring", "/autumn")

    team.release(pat, autumn)
    expect visitors_read(each("/spring", "/autumn")) == ["Big savings", "Ends May 1", "Shop"]
    expect anonymous().send(Server.website.read("/")).menu.map(it => it.label) == ["Sale"]
  })
}

test "editing a copy or its original never changes the other, even with carrying on" {
  play(() => {
    (pat, ann, autumn) = spring_then_autumn()
    copy_page(ann, autumn, "/spring", "/autumn")
    if each(false, true) { team.schedule(pat, autumn, march(10)) }
    later = team.start_bundle(ann, "Later")
    team.reword(ann, later, "/spring", "May 1", "May 8")
    team.carrying(pat, later, :now)
    shown = ann.send(Server.review.of(autumn))
    expect opened(ann, autumn, "/autumn").body == spring.body
    expect shown.overwrites.is_empty() and shown.differences[0].ties.is_empty()

    team.reword(pat, autumn, "/autumn", "May 1", "October 1")
    team.carrying(pat, autumn, :now)
    expect visitors_read("/autumn")[1] == "Ends October 1"
    expect visitors_read("/spring")[1] == "Ends May 8"
  })
}

test "the bundle's own version is what's copied, and never a page that it removes" {
  play(() => {
    (pat, ann, autumn) = spring_then_autumn()
    team.reword(ann, autumn, "/spring", "May 1", "May 3")
    edited = opened(ann, autumn, "/spring")
    copy_page(ann, autumn, "/spring", "/autumn")
    copy_page(ann, autumn, "/autumn", "/winter")
    expect opened(ann, autumn, "/spring") == edited

    team.discard(ann, autumn, "/spring")
    ann.send(Server.changes.remove_page(autumn, "/spring"))
    expect refusal(ann, autumn, "/spring", "/summer")
      == "There's no longer a page at /spring to copy."
    team.release(pat, autumn)
    expect visitors_read(each("/autumn", "/winter")) == ["Big savings", "Ends May 3", "Shop"]
  })
}

test "a copy can't take the place of a page, or of one of the bundle's changes" {
  play(() => {
    (_, ann, autumn) = spring_then_autumn()
    for taken in ["/shop", "/spring"] {
      expect refusal(ann, autumn, "/spring", taken)
        == "There's already a page at {taken}. Edit that one instead."
    }

    team.add_page(ann, autumn, "/autumn", "Autumn")
    expect refusal(ann, autumn, "/spring", "/autumn")
      == "This bundle already has a change to /autumn."
  })
}

test "a page can't be copied if it's gone by the bundle's time, comes later, or is in another draft" {
  play(() => {
    (pat, ann, _) = spring_then_autumn()
    autumn = team.start_bundle(ann, "Autumn", aiming_for: march(10))
    closing = team.start_bundle(pat, "Closing")
    pat.send(Server.changes.remove_page(closing, "/spring"))
    team.schedule(pat, closing, march(5))
    team.schedule(pat, team.draft(pat, "Club", "/club"), march(11))
    _ = team.draft(pat, "Jobs", "/jobs")
    for from in ["/spring", "/club", "/jobs", "/nowhere"] {
      expect refusal(ann, autumn, from, "/autumn") == "There's no longer a page at {from} to copy."
    }
  })
}

test "whoever may add a page may copy one" {
  play(() => {
    (pat, ann, autumn) = spring_then_autumn()
    copy_page(ann, autumn, "/spring", "/autumn")
    ann.send(Server.bundles.set_ready(seen(ann, autumn), true))
    expect ann.send(Server.review.of(autumn)).summary.status is :ready
    copy_page(ann, autumn, "/shop", "/shop-2")
    expect ann.send(Server.review.of(autumn)).summary.status is :draft

    team.schedule(pat, autumn, march(5))
    expect refusal(ann, autumn, "/shop", "/shop-3")
      == "Only a publisher can edit a scheduled bundle."
    copy_page(pat, autumn, "/shop", "/shop-3")
    team.wait_until(march(6))
    expect visitors_read("/shop-3") == ["Open daily"]
    for member in [ann, pat] {
      expect refusal(member, autumn, "/shop", "/shop-4")
        == "This bundle has gone live, so it can't be changed."
    }
  })
}

test "a scheduled bundle is refused a copy whose link would break later" {
  play(() => {
    (pat, _, autumn) = spring_then_autumn()
    team.add_page(pat, autumn, "/news", "News")
    team.schedule(pat, autumn, march(5))
    closing = team.start_bundle(pat, "Closing")
    for gone in ["/spring", "/shop"] { pat.send(Server.changes.remove_page(closing, gone)) }
    team.schedule(pat, closing, march(8))
    expect refusal(pat, autumn, "/spring", "/autumn")
      == "That would break 1 link. /autumn links to /shop, which “Closing” removes."
  })
}

test "a link that names the site in full is copied as written, and is still checked" {
  play(() => {
    (_, ann, autumn) = spring_then_autumn()
    team.add_page(ann, autumn, "/far", "Far", "[Lost](https://app.example/Lost/#top)")
    copy_page(ann, autumn, "/far", "/near")
    team.discard(ann, autumn, "/far")
    expect opened(ann, autumn, "/near").body == "[Lost](https://app.example/Lost/#top)"
    problems = ann.send(Server.review.of(autumn)).forecast?.problems else []
    expect problems.map(it => "{it.from} {it.to}") == ["/near /lost"]
  })
}

test "if two writers copy to one address at once, just one page is made" {
  play(() => {
    (pat, ann, autumn) = spring_then_autumn()
    racing = [
      (copy ann, Server.changes.add_page(autumn, "/autumn", "Ann's", copy_from: "/spring")),
      (copy pat, Server.changes.add_page(autumn, "/autumn", "Pat's", copy_from: "/shop")),
    ]

    simulate(only: [], () => {
      replies = tasks.map_index(2, i => racing[i].0.post_call(racing[i].1))
      expect replies.count(reply => reply.status() == 200) == 1
      expect opened(ann, autumn, "/autumn")
        == if replies[0].status() == 200 {
          Content { title: "Ann's", body: spring.body }
        } else {
          Content { title: "Pat's", body: "Open daily" }
        }
    })
  })
}

// Sale is scheduled for the 5th, and Autumn is an empty draft that aims for the 10th.
fn sale_then_autumn() -> (TestClient, Text, Text) {
  (pat, _, _) = spring_then_autumn()
  sale = team.waiting(pat, "Sale", 5, "/spring", "Big savings", "Half price")
  (pat, sale, team.start_bundle(pat, "Autumn", aiming_for: march(10)))
}

const tied = "/autumn in “Autumn” builds on “Sale”"

test "a copy of a waiting bundle's text only goes live after that bundle" {
  play(() => {
    (pat, sale, autumn) = sale_then_autumn()
    copy_page(pat, autumn, "/spring", "/autumn")
    team.reword(pat, autumn, "/autumn", "May 1", "October 1")
    team.schedule(pat, autumn, march(10))
    expect pat.send(Server.review.of(sale)).built_on_by.map(it => it.address) == ["/autumn"]
    for (id, timing) in [
      (copy autumn, Timing.now),
      (copy autumn, Timing.at(march(5))),
      (copy sale, Timing.at(march(11))),
      (copy sale, Timing.canceled),
    ] {
      expect team.carrying(pat, id, timing) fails e and e.message.starts_with(tied)
    }

    expect team.discard(pat, sale, "/spring") fails e and e.message.starts_with(tied)
    team.release(pat, sale)
    expect builds_on(pat, autumn, address: "/autumn").is_empty()
    team.release(pat, autumn)
    expect visitors_read("/autumn") == ["Half price", "Ends October 1", "Shop"]
  })
}

test "the tie follows the words through the bundle's own pages, though those are discarded" {
  play(() => {
    (pat, _, autumn) = sale_then_autumn()
    team.reword(pat, autumn, "/spring", "May 1", "May 3")
    copy_page(pat, autumn, "/spring", "/summer")
    copy_page(pat, autumn, "/summer", "/autumn")
    for address in ["/spring", "/summer"] { team.discard(pat, autumn, address) }
    expect team.release(pat, autumn) fails e and e.message.starts_with(tied)
    team.schedule(pat, autumn, march(10))
  })
}

test "the tie follows the words through other bundles, before the copy and after it" {
  play(() => {
    (pat, sale, autumn) = sale_then_autumn()
    _ = team.waiting(pat, "Dates", 8, "/spring", "May 1", "May 8")
    copy_page(pat, autumn, "/spring", "/autumn")
    team.schedule(pat, autumn, march(10))
    expect builds_on(pat, autumn, address: "/autumn") == ["Dates", "Sale"]

    // Carrying could take the sale out of Dates, but not out of the copy.
    expect team.carrying(pat, sale, :canceled) fails e and e.message.starts_with(tied)
    winter = team.start_bundle(pat, "Winter", aiming_for: march(12))
    team.reword(pat, winter, "/autumn", "May 8", "December 1")
    team.schedule(pat, winter, march(12))
    expect builds_on(pat, winter, address: "/autumn") == ["Autumn", "Dates", "Sale"]
  })
}

test "combining a copy with another page at its address doesn't end the tie" {
  play(() => {
    (pat, sale, autumn) = sale_then_autumn()
    copy_page(pat, autumn, "/spring", "/autumn")
    team.cancel(pat, sale)
    team.release(pat, team.draft(pat, "Rival", "/autumn", "Ends May 1"))
    rival = Content { title: "Rival", body: "Ends May 1" }
    pat.send(Server.changes.accept_base(autumn, "/autumn", rival))
    fix = team.start_bundle(pat, "Fix")
    team.reword(pat, fix, "/autumn", "May 1", "May 2")
    team.release(pat, fix)
    team.bring_up_to_date(pat, autumn, "/autumn")
    expect opened(pat, autumn, "/autumn").body == "## Half price\nEnds May 2\n[Shop](/shop)"
    expect team.release(pat, autumn) fails e and e.message.starts_with(tied)
  })
}

test "a scheduled bundle can't copy what another changes at the very same time" {
  play(() => {
    (pat, _, autumn) = sale_then_autumn()
    team.add_page(pat, autumn, "/news", "News")
    team.schedule(pat, autumn, march(5))
    expect refusal(pat, autumn, "/spring", "/autumn") == "{tied}, which has to go live first."
  })
}

test "a copy builds on nothing if visitors can read its text already" {
  play(() => {
    (pat, sale, autumn) = sale_then_autumn()
    team.edit_page(pat, sale, "/spring", Content { ..spring, title: "Secret", menu_label: "Hush" })
    copy_page(pat, autumn, "/spring", "/autumn")
    team.release(pat, autumn)
    expect visitors_read("/autumn") == ["Big savings", "Ends May 1", "Shop"]
  })
}

const copy_field = "Copy the text from"

fn fill_in_dialog(ann: TestClient, id: Str) -> BrowserTab {
  tab = ann.open_tab("/studio/bundles/{id}")
  tab.click("Add a page")
  tab.type("Title", "Autumn sale")
  tab.type("Address", "/autumn")
  tab
}

fn offered(tab: BrowserTab, search: Str) -> List<Text> {
  tab.type(copy_field, search)
  tab.texts(role(:option))
}

fn choose_spring(tab: BrowserTab) {
  expect offered(tab, "SALE") == ["/spring · Spring sale"]
  tab.click(role(:option))
}

test "a writer finds a page by its title, and the editor opens with its text" with test_tabs {
  play(() => {
    (_, ann, autumn) = spring_then_autumn()
    tab = fill_in_dialog(ann, autumn)
    choose_spring(tab)
    tab.set_network(each(:ok, :lost_reply(1)))
    tab.click("Start writing")
    wait(45s)
    expect tab.value("Title") == "Autumn sale" and tab.value("Menu label") == ""
    expect tab.value("Text") == spring.body
    tab.click("Autumn")
    expect tab.texts(css(".change hgroup p")) == ["New page · /autumn"]
    expect tab.texts(css(".activity p"))
      == ["ann copied /spring to /autumn", "ann started the bundle"]
  })
}

test "a writer is offered the pages at the bundle's time and its own, but none that it removes"
    with test_tabs {
  play(() => {
    (pat, ann, _) = spring_then_autumn()
    autumn = team.start_bundle(ann, "Autumn", aiming_for: march(10))
    team.schedule(pat, team.draft(pat, "Sooner", "/sooner"), march(5))
    team.schedule(pat, team.draft(pat, "Later", "/later"), march(11))
    _ = team.draft(pat, "Jobs", "/jobs")
    team.add_page(ann, autumn, "/news", "News")
    team.edit_page(ann, autumn, "/shop", Content { title: "Store" })
    ann.send(Server.changes.remove_page(autumn, "/spring"))
    expect offered(fill_in_dialog(ann, autumn), "/")
      == ["/ · Home", "/news · News", "/shop · Store", "/sooner · Sooner"]
  })
}

test "a taken address is refused as for any page, and with no choice the page is blank"
    with test_tabs {
  play(() => {
    (_, ann, autumn) = spring_then_autumn()
    tab = fill_in_dialog(ann, autumn)
    choose_spring(tab)
    for (address, why) in [
      ("/studio/x", "/studio is taken"),
      ("/shop", "already a page at /shop"),
    ] {
      tab.type("Address", address)
      tab.click("Start writing")
      expect tab.has_text(css("dialog"), why) and tab.value(copy_field) == "/spring · Spring sale"
    }

    // A search that was never finished doesn't pass for an empty field.
    tab.type("Address", "/autumn")
    tab.type(copy_field, "spr")
    tab.click("Start writing")
    expect tab.has_text(css("dialog"), "Choose one of the pages on offer")
    tab.type(copy_field, "")
    tab.press_in(copy_field, "enter")
    expect tab.value("Title") == "Autumn sale" and tab.value("Text") == ""
  })
}

test "if the chosen page has gone, the copy is refused and the typing stays" with test_tabs {
  play(() => {
    (pat, ann, autumn) = spring_then_autumn()
    tab = fill_in_dialog(ann, autumn)
    choose_spring(tab)
    closing = team.start_bundle(pat, "Closing")
    pat.send(Server.changes.remove_page(closing, "/spring"))
    team.release(pat, closing)
    wait(each(0s, 1m))
    for _ in 0..2 {
      tab.click("Start writing")
      expect tab.has_text(css("dialog"), "There's no longer a page at /spring to copy.")
    }

    expect tab.value("Title") == "Autumn sale" and tab.value("Address") == "/autumn"
    expect ann.send(Server.review.of(autumn)).differences.is_empty()
  })
}

test "the text is copied as it is at the moment of adding, and the editor says whose it is"
    with test_tabs {
  play(() => {
    (pat, _, autumn) = sale_then_autumn()
    tab = fill_in_dialog(pat, autumn)
    choose_spring(tab)
    sale = team.waiting(pat, "Dates", 8, "/spring", "May 1", "May 8")
    team.edit_page(pat, sale, "/spring", Content {
      ..opened(pat, sale, "/spring"),
      title: "Renamed",
    })

    wait(5s)
    tab.click("Start writing")
    expect tab.value("Text") == "## Half price\nEnds May 8\n[Shop](/shop)"
    expect tab.texts(css(".tie a")) == ["Dates", "Sale"]
    expect tab.texts(css(".tie")).all(note => note.contains("since the page began as a copy"))

    tab.type("Text", "Half price in October")
    tab.click("Save page")
    expect tab.texts(css(".change .tie a")) == ["Dates", "Sale"]
    team.schedule(pat, autumn, march(10))
  })
}

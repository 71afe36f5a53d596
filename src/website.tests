import calls { Edit }
import tasks
import test_tabs { css, open_tab }
import server/scenarios { TestClient, anonymous, kill, set_disk_fault, start, wait }
import ./account { signed_in }
import ./main { play }
import ./page { Content }
import ./team { march }
import ./changes
import ./releases

with scenarios

// At noon, one bundle edits the home page, adds /sale and removes /winter. Returns its id.
fn schedule_sale(pat: TestClient) -> Text {
  first = team.draft(pat, "Welcome", "/", "[Winter](/winter)")
  team.add_page(pat, first, "/winter", "Winter")
  team.release(pat, first)

  sale = team.draft(pat, "Sale", "/sale")
  team.edit_page(pat, sale, "/sale", Content { title: "Sale", menu_label: "Offers" })
  team.edit_page(pat, sale, "/", Content {
    title: "Spring",
    menu_label: "Acme",
    body: "[Save](/sale)",
  })

  pat.send(Server.changes.remove_page(sale, "/winter"))
  team.schedule(pat, sale, march(1))
  sale
}

fn titles() -> List<Text> {
  ["/", "/sale", "/winter"].map(
    address => anonymous().send(Server.website.read(address)).article?.title else "none"
  )
}

test "visitors get none of a bundle just before its time, and all of it just after" {
  play(() => {
    _ = schedule_sale(signed_in("admin"))
    wait(march(1) - Clock.now() - 1s)
    expect titles() == ["Welcome", "none", "Winter"]
    wait(1s)
    expect titles() == ["Spring", "Sale", "none"]
  })
}

test "a bundle goes live even if the server was down at its time" {
  play(() => {
    _ = schedule_sale(signed_in("admin"))
    kill()
    wait(4h)
    start([])
    expect titles() == ["Spring", "Sale", "none"]
  })
}

test "a bundle that was canceled or put off doesn't go live at its old time" {
  play(() => {
    pat = signed_in("admin")
    sale = schedule_sale(pat)
    if each(true, false) { team.cancel(pat, sale) } else { team.schedule(pat, sale, march(2)) }
    wait(4h)
    expect titles() == ["Welcome", "none", "Winter"]
  })
}

test "a bundle isn't seen if its cancellation is still being saved when its time comes" {
  play(() => {
    pat = signed_in("admin")
    canceling = Server.releases.cancel(team.seen(pat, schedule_sale(pat)), [])
    team.wait_until(march(1) - 1s)
    set_disk_fault(:slow(3s))
    (_, meanwhile) = tasks.all(
      () => pat.send(canceling),
      () => {
        _ = tasks.sleep(2s)
        titles()
      },
    )

    expect meanwhile == ["Welcome", "none", "Winter"]
  })
}

type LateMove = cancel | put_off | retitle | discard
type Tenths = Int where 0 <= it <= 30

fn make(pat: TestClient, move: LateMove, id: Str) {
  seen = team.seen(pat, id)
  was = Content { title: "Sale", menu_label: "Offers" }
  retitling = Edit.of(was, Content { ..was, title: "Deals" })
  match move {
    :cancel => pat.send(Server.releases.cancel(seen, []))
    :put_off => pat.send(Server.releases.schedule(seen, [], march(2)))
    :retitle => _ = pat.send(Server.changes.save_page(id, "/sale", retitling))
    :discard => pat.send(Server.changes.discard(seen, "/winter"))
  }
}

// The move may come just in time or just too late. Either way, visitors get only its outcome.
test "what visitors read once a bundle's time has come is never taken back" (
  move: LateMove,
  moves_after: Tenths,
  saving_takes: Tenths,
  visits_after: (Tenths, Tenths),
) {
  set_time_limit(5m)
  play(() => {
    pat = signed_in("admin")
    sale = schedule_sale(pat)
    team.wait_until(march(1) - 2s)
    expect titles() == ["Welcome", "none", "Winter"]
    set_disk_fault(:slow(100ms * saving_takes), optional: true)
    (_, visits) = tasks.all(
      () => {
        _ = tasks.sleep(100ms * moves_after)
        _ = make(pat, move, sale) fails _
      },
      () => tasks.map([visits_after.0, visits_after.1], tenths => {
        _ = tasks.sleep(2s + 100ms * tenths)
        titles()
      }),
    )

    expect visits == [titles(), titles()]
  })
}

test "visitors only wait for a save just after a release" {
  play(() => {
    pat = signed_in("admin")
    _ = schedule_sale(pat)
    team.wait_until(march(1))
    expect titles() == ["Spring", "Sale", "none"]
    set_disk_fault(:slow(5s))
    _ = tasks.all(
      () => team.start_bundle(pat, "Summer"),
      () => {
        _ = tasks.sleep(1s)
        expect titles() == ["Spring", "Sale", "none"] and Clock.now() < march(1) + 2s
      },
    )
  })
}

test "visitors who wait for different releases during one slow save each get their page" {
  play(() => {
    pat = signed_in("admin")
    team.schedule(pat, team.draft(pat, "First", "/", "One"), march(1))
    second = team.start_bundle(pat, "Second", aiming_for: march(1) + 2s)
    team.reword(pat, second, "/", "One", "One and two")
    team.schedule(pat, second, march(1) + 2s)
    draft = team.start_bundle(pat, "Summer")
    team.wait_until(march(1) - 1s)
    set_disk_fault(:slow(5s))
    (_, visits) = tasks.all(
      () => pat.send(Server.changes.add_page(draft, "/summer", "Summer")),
      () => tasks.map([2s, 4s], delay => {
        _ = tasks.sleep(delay)
        (team.visitors_read("/"), Clock.now() >= march(1) + 4s)
      }),
    )

    // Both were still waiting when the save ended.
    expect visits == [(["One"], true), (["One and two"], true)]
  })
}

test "a bundle goes live even if nothing can be saved" {
  play(() => {
    pat = signed_in("admin")
    _ = schedule_sale(pat)
    team.wait_until(march(1) - 5s)
    set_disk_fault(each(:full, :error))
    expect team.start_bundle(pat, "Summer") fails _
    team.wait_until(march(1))
    expect titles() == ["Spring", "Sale", "none"]
  })
}

test "a crash while two bundles are released together lets out both or neither" {
  play(() => {
    pat = signed_in("admin")
    (home, sale) =
      (team.draft(pat, "Home", "/", "[x](/sale)"), team.draft(pat, "Sale", "/sale", "[x](/)"))
    both = Server.releases.release_now(team.seen(pat, home), [team.seen(pat, sale).value])
    afterward = Clock.now() + 1m
    same_call = pat.with_header("idempotency-key", "both")
    _ = simulate(() => same_call.post_call(both))
    expect titles() == ["Home", "Sale", "none"] or titles() == ["none", "none", "none"]

    // One fault sets the clock back, to before the release's time, so this lets that time come.
    if Clock.now() < afterward { wait(afterward - Clock.now()) }
    same_call.send(both)
    expect titles() == ["Home", "Sale", "none"]
  })
}

test "a page that's left open catches up with a release, menu and all" with test_tabs {
  play(() => {
    _ = schedule_sale(signed_in("admin"))
    wait(march(1) - Clock.now() - 10s)
    tab = open_tab("/")
    expect tab.title() == "Welcome" and tab.texts(css(".website a")) == ["Home", "Winter"]
    wait(31s)
    expect tab.texts(css(".website a")) == ["Acme", "Offers", "Save"]
    tab.click("Save")
    expect tab.address() == "/sale" and tab.texts(css("h1")) == ["Sale"]
    tab.visit("/winter")
    expect tab.texts(css("h1")) == ["Page not found"]
  })
}

test "the menu is in alphabetical order, whatever the case or accent, without the home page" {
  play(() => {
    pat = signed_in("admin")
    id = team.start_bundle(pat, "Menu")
    for (address, label) in [
      ("/", "Acme"), ("/a", "Zoo"), ("/b", "beans"), ("/c", " "), ("/d", "Cups"), ("/e", "Éclairs"),
      ("/f", "Espresso"),
    ] {
      team.add_page(pat, id, address, "A page")
      team.edit_page(pat, id, address, Content { title: "A page", menu_label: label })
    }

    team.release(pat, id)
    menu = anonymous().send(Server.website.read("/nowhere")).menu
    expect menu.map(item => item.address) == ["/b", "/d", "/e", "/f", "/a"]
  })
}

test "a page is drawn with its headings, lists and links, and never with a writer's HTML"
    with test_tabs {
  play(() => {
    tab = open_tab("/")
    expect tab.texts(css("h1")) == ["Coming soon"]

    pat = signed_in("admin")
    body = "## Why\n- **Fresh** beans\n- Fair\n> <b>Wow</b>\n- [Map](https://maps.example/a)"
    team.release(pat, team.draft(pat, "News", "/news/spring", body))
    tab.visit("/news/spring")
    expect tab.texts(css("h2")) == ["Why"] and tab.texts(css("strong")) == ["Fresh"]
    expect tab.count(css("ul")) == 2 and tab.texts(css("li")) == ["Fresh beans", "Fair", "Map"]
    expect tab.texts(css("blockquote")) == ["<b>Wow</b>"]
    expect tab.attribute(css("li a"), "href") == "https://maps.example/a"
  })
}

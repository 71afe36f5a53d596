import test_tabs { css }
import server/scenarios { TestClient }
import server/scenarios { wait }
import ./account { joined, signed_in }
import ./bundle { Details }
import ./main { play }
import ./team { march }
import ./changes
import ./editor
import ./bundles

with scenarios

test "the schedule lists releases in order, with what each needs and leaves" with test_tabs {
  play(() => {
    pat = signed_in("admin")
    for address in ["/", "/winter"] { team.release(pat, team.draft(pat, "Old", address)) }
    (sale, closing) = (
      team.draft(pat, "Sale", "/sale", "[a](/shop) [b](/) [c](/sale)"),
      team.start_bundle(pat, "Closing"),
    )
    pat.send(Server.changes.remove_page(closing, "/winter"))
    team.schedule(pat, team.draft(pat, "Shop", "/shop"), march(4))
    for id in [sale, closing] { team.schedule(pat, id, march(9)) }
    team.schedule(pat, team.draft(pat, "Jobs", "/jobs"), march(29))

    tab = joined("ann").open_tab("/studio")
    expect tab.texts(css(".timeline h2, .timeline h3")) == [
      "Now", "Thu, Mar 4, 2027, 12:00 PM", "Shop", "Tue, Mar 9, 2027, 12:00 PM", "Sale", "Closing",
      "Mon, Mar 29, 2027, 12:00 PM", "Jobs",
    ]
    counts = tab.texts(css(".timeline hgroup p")).map(line => Text(line.cut_text("· ").1 else line))
    expect counts == ["2 pages live", "3 pages afterward", "3 pages afterward", "4 pages afterward"]
    expect tab.texts(css(".needs")) == ["Links to pages from Shop"]
    expect tab.texts(css(".busy span")) == ["4", "9"] and tab.count(css(".day-strip i")) == 3
  })
}

test "a draft's links are counted once each, for the time that it aims for" with test_tabs {
  play(() => {
    pat = signed_in("admin")
    team.schedule(pat, team.draft(pat, "Shop", "/shop"), march(4))
    _ = team.draft(pat, "Hasty", "/hasty", "[a](/shop) [b](/lost) [c](/lost)")
    _ = team.start_bundle(pat, "Idea")
    patient = pat.send(Server.bundles.create(Details { name: "Patient", aiming_for: march(5) }))
    team.add_page(pat, patient, "/patient", "Patient", "[a](/shop)")
    pat.send(Server.bundles.set_ready(team.seen(pat, patient), true))

    tab = pat.open_tab("/studio")
    expect tab.texts(css(".shelf-ready h3, .shelf-ready .status")) == ["Patient", "Links are fine"]
    expect tab.texts(css(".shelf-draft .status")) == ["Would break 2 links", "No changes yet"]
    tab.click("Patient")
    expect tab.texts(css(".link-check > *"))
      == ["If it went live on Fri, Mar 5, 2027, 12:00 PM", "No link would break, then or later."]
  })
}

test "a release leaves an open schedule when its time comes" with test_tabs {
  play(() => {
    pat = signed_in("admin")
    team.schedule(pat, team.draft(pat, "Shop", "/shop"), Clock.now() + 20s)
    tab = pat.open_tab("/studio")
    expect tab.is_visible("0 pages live") and tab.is_visible("Shop")
    wait(25s)
    expect tab.is_visible("1 page live") and not tab.is_visible("Shop")
    expect tab.is_visible("Nothing is scheduled, so the site will stay as it is.")
  })
}

// Each day from March 2, a bundle that's named after that day writes /shop or removes it. Then Sale
// links to it. Returns the names of the bundles that Sale is said to need.
fn needed_by_sale(pat: TestClient, has_shop_each_day: [Bool]) -> List<Text> {
  for i, has_shop in has_shop_each_day {
    id = team.start_bundle(pat, "March {2 + i}", aiming_for: march(2 + i))
    if pat.send(Server.editor.open(id, "/shop")) fails _ {
      if not has_shop { continue }
      team.add_page(pat, id, "/shop", "Shop", "Open")
    } else if has_shop {
      team.reword(pat, id, "/shop", "Open", "Open!")
    } else {
      pat.send(Server.changes.remove_page(id, "/shop"))
    }

    team.schedule(pat, id, march(2 + i))
  }

  team.schedule(pat, team.draft(pat, "Sale", "/sale", "[x](/shop)"), march(30))
  last = pat.send(Server.overview.get()).releases.last() else panic("Sale is scheduled")
  last.bundles[0].needs.map(it => it.name)
}

test "a bundle needs the one that brings back a page, even if that page is live now" {
  play(() => {
    pat = signed_in("admin")
    team.release(pat, team.draft(pat, "Shop", "/shop", "Open"))
    expect needed_by_sale(pat, [false, true]) == ["March 3"]
  })
}

type Days = List<Bool> where it.size <= 5

test "a bundle needs no other just if the page that it links to is there all along" (
  is_live: Bool,
  days: Days,
) {
  play(() => {
    pat = signed_in("admin")
    if is_live { team.release(pat, team.draft(pat, "Shop", "/shop", "Open")) }
    expect needed_by_sale(pat, days + [true]).is_empty() == (is_live and not days.has(false))
  })
}

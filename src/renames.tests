// The site is given another name after its pages were saved.
import test_tabs { css, open_tab }
import server/scenarios {
  TestClient, checkpoint, move_clock, program_is_running, send_sigterm, start, stored_rows, wait,
}
import ../share/page_text { Link }
import ./account { signed_in }
import ./changes
import ./editor
import ./inventory
import ./main { play }
import ./overview
import ./page { Content }
import ./review
import ./team { march }

with scenarios

// Returns whether the server started with these settings.
pub fn restarts(settings: [Text]) -> Bool {
  since = checkpoint()
  start(settings)
  expect since.exit_codes().has(2) != program_is_running()
  program_is_running()
}

pub fn starts_as(name: Str) -> Bool { restarts(["SITE_URL=https://{name}"]) }

// / and /shop go live under staging.example. Returns their bundle's id.
fn open_on_staging(pat: TestClient, home: Str) -> Text {
  expect starts_as("staging.example")
  id = team.draft(pat, "Opening", "/", home)
  team.add_page(pat, id, "/shop", "Shop")
  team.release(pat, id)
  id
}

fn removing_shop(pat: TestClient) -> Text {
  id = team.start_bundle(pat, "Retire")
  pat.send(Server.changes.remove_page(id, "/shop"))
  id
}

const keeps_shop = "That would break 1 link. / links to /shop, which “Retire” removes."

test "a link to the site's new name is checked, previewed and shown like any other" with test_tabs {
  play(() => {
    pat = signed_in("admin")
    _ = open_on_staging(pat, "[Buy](https://acme.example/shop) [Gone](https://other.example/gone)")
    saved = stored_rows("bundles")
    expect starts_as("acme.example")
    expect saved.size == 1 and stored_rows("bundles") == saved
    expect team.release(pat, removing_shop(pat)) fails e and e.message == keeps_shop

    sale = team.start_bundle(pat, "Sale")
    team.edit_page(pat, sale, "/shop", Content { title: "Half price" })
    team.schedule(pat, sale, march(5))
    tab = pat.open_tab("/studio/preview?at={march(5)}")
    expect tab.attribute("Gone", "href") == "https://other.example/gone"
    tab.click("Buy")
    expect tab.texts(css(".website h1")) == ["Half price"]
    expect open_tab("/", browser: "visitor").attribute("Buy", "href") == "/shop"
  })
}

test "a name that would break links is refused until they're mended, whatever the past had" {
  play(() => {
    pat = signed_in("admin")
    _ = open_on_staging(pat, "[Jobs](https://acme.example/jobs)")
    spring = team.draft(pat, "Spring", "/spring", "[Menu](https://acme.example/menu.pdf)")
    team.schedule(pat, spring, march(5))
    since = checkpoint()
    expect not starts_as("acme.example")
    expect since.was_logged("/ in Opening links to /jobs, which would be missing now")
    expect since.was_logged(
      "/spring in Spring links to /menu.pdf, which would be missing at 2027-03-05T12:00:00"
    )

    expect since.was_logged("Mend them under the earlier settings")

    expect starts_as("staging.example")
    team.release(pat, team.draft(pat, "Jobs", "/jobs"))
    team.cancel(pat, spring)
    expect starts_as("acme.example")
    problems = (pat.send(Server.review.of(spring)).forecast else never).problems
    expect problems.map(it => (it.from, it.to)) == [("/spring", "/menu.pdf")]
    expect team.schedule(pat, spring, march(5)) fails e and e.kind is :invalid
  })
}

test "a link that was internal when it was saved stays so" with test_tabs {
  play(() => {
    pat = signed_in("admin")
    _ = open_on_staging(pat, "[New](https://acme.example/shop) [Old](https://staging.example/shop)")
    expect team.schedule(pat, removing_shop(pat), march(8)) fails e and e.message == keeps_shop
    expect starts_as("acme.example")
    tab = open_tab("/")
    expect tab.attribute("New", "href") == "/shop" and tab.attribute("Old", "href") == "/shop"
  })
}

test "a name is refused if a link would only break later" {
  play(() => {
    pat = signed_in("admin")
    _ = open_on_staging(pat, "[Buy](https://acme.example/shop)")
    team.schedule(pat, removing_shop(pat), march(8))
    since = checkpoint()
    expect not starts_as("acme.example")
    expect since.was_logged(
      "/ in Opening links to /shop, which would be missing at 2027-03-08T12:00:00"
    )
  })
}

test "a refused start names each bundle that has the link, but no draft, and saves nothing" {
  play(() => {
    pat = signed_in("admin")
    _ = open_on_staging(pat, "Helo [Jobs](https://acme.example/jobs)")
    (typo, idea) = (team.start_bundle(pat, "Typo"), team.start_bundle(pat, "Idea"))
    for id in [typo, idea] { team.reword(pat, id, "/", "Helo", "Hello") }
    team.schedule(pat, typo, march(5))
    send_sigterm()
    (saved, since) = (stored_rows(), checkpoint())
    start(["SITE_URL=https://acme.example", "ADMIN_EMAIL=another@example.com"])
    expect since.exit_codes() == [2] and stored_rows() == saved
    expect since.log_lines().count(line => line.contains("links to /jobs")) == 2
    expect since.was_logged("/ in Opening links") and since.was_logged("/ in Typo links")
  })
}

test "the team's screens go by the site's present name, and going back undoes a rename" {
  play(() => {
    pat = signed_in("admin")
    opening = open_on_staging(pat, "[Buy](https://acme.example/shop)")
    team.schedule(pat, team.draft(pat, "Club", "/club"), march(4))
    team.schedule(pat, team.draft(pat, "Sale", "/sale", "[x](https://acme.example/club)"), march(5))
    typo = team.start_bundle(pat, "Typo")
    team.reword(pat, typo, "/", "Buy", "Shop")

    for (name, is_own) in [("acme.example", true), ("staging.example", false)] {
      expect starts_as(name)
      shop = pat.send(Server.inventory.list()).first_where(it => it.address == "/shop") else never
      expect shop.linked_from == (if is_own { ["/"] } else { [] })
      sale = pat.send(Server.overview.get()).releases[1].bundles[0]
      expect sale.needs.map(it => it.name) == (if is_own { ["Club"] } else { [] })
      expect pat.send(Server.editor.open(opening, "/")).own_hosts == [name]

      change = pat.send(Server.review.of(typo)).differences[0]
      link: Link = if is_own { :page("/shop") } else { :outside("https://acme.example/shop") }
      for page in [change.before, change.after] { expect page?.blocks[0].spans[0].link == link }
    }
  })
}

test "a start under the same name isn't judged, even if the clock has gone back" {
  play(() => {
    pat = signed_in("admin")
    _ = open_on_staging(pat, "[Jobs](https://acme.example/jobs)")
    wait(2h)
    team.release(pat, team.draft(pat, "Jobs", "/jobs"))
    expect starts_as("acme.example")
    move_clock(-1h)
    expect starts_as("acme.example") and team.visitors_read("/") == ["Jobs"]
  })
}

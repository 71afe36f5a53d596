import test_tabs { css }
import server/scenarios { anonymous, becomes_true, kill, start }
import ./account { joined, signed_in }
import ./main { play }
import ./team

test "a bundle is started once, even if it's sent again after the server is killed" with scenarios {
  play(() => {
    ann = joined("ann")
    same_call = ann.with_header("idempotency-key", "k1")
    id = same_call.send(Server.bundles.create(Details { name: "Spring" }))
    kill()
    start([])
    expect same_call.send(Server.bundles.create(Details { name: "Spring" })) == id
    expect ann.send(Server.bundles.list()).map(it => it.id) == [id]
    expect anonymous().send(Server.bundles.list()) fails e and e.kind is :signed_out
  })
}

test "a writer starts a bundle, though not without a name, and changes its details"
    with scenarios, test_tabs {
  play(() => {
    tab = joined("ann").open_tab("/studio")
    tab.click("New bundle")
    tab.type("Name", " ")
    tab.click("Start bundle")
    expect tab.is_visible("Name the bundle, in up to 80 characters.")
    tab.type("Name", "Spring")
    tab.click("Start bundle")
    expect tab.texts(css("h1")) == ["Spring"] and tab.is_visible("Started by ann")

    tab.click("Details")
    tab.type("Name", "Summer")
    tab.type("Aiming for", "2027-06-01T08:30")
    tab.click("Save")
    expect tab.texts(css("h1")) == ["Summer"]
    expect tab.is_visible("Aiming for Tue, Jun 1, 2027, 8:30 AM")
  })
}

test "a ready bundle is a draft again once its pages change" with scenarios, test_tabs {
  play(() => {
    ann = joined("ann")
    id = team.draft(ann, "Sale", "/sale")
    tab = ann.open_tab("/studio/bundles/{id}")
    tab.click("Mark as ready")
    expect tab.is_visible("Waiting for a publisher")
    team.add_page(joined("bo"), id, "/terms", "Terms")
    expect becomes_true(5s, () => tab.is_visible("Not scheduled"))
    expect tab.texts(css(".activity p")) == [
      "bo worked on /terms",
      "ann marked it ready",
      "ann worked on /sale",
      "ann started the bundle",
    ]
  })
}

test "a writer deletes their own draft, but not someone else's" with scenarios, test_tabs {
  play(() => {
    (ann, bo) = (joined("ann"), joined("bo"))
    id = team.draft(ann, "Sale", "/sale")
    expect not bo.open_tab("/studio/bundles/{id}").is_visible("Delete bundle")
    expect bo.send(Server.bundles.delete(team.seen(bo, id))) fails e and e.kind is :forbidden

    tab = ann.open_tab("/studio/bundles/{id}")
    tab.click("Delete bundle")
    tab.click("Delete")
    expect tab.address() == "/studio" and ann.send(Server.bundles.list()).is_empty()
  })
}

test "a scheduled bundle can't be deleted or taken back, even by a publisher" with scenarios {
  play(() => {
    (pat, ann) = (signed_in("admin"), joined("ann"))
    id = team.draft(ann, "Sale", "/sale")
    team.schedule(pat, id, team.march(5))
    expect pat.send(Server.bundles.delete(team.seen(pat, id))) fails e and e.kind is :forbidden
    expect pat.send(Server.bundles.set_ready(team.seen(pat, id), false)) fails e
      and e.kind is :forbidden
    renaming = Edit.of(Details { name: "Sale" }, Details { name: "Mine" })
    expect ann.send(Server.bundles.describe(id, renaming)) fails e and e.kind is :forbidden
  })
}

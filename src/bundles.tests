import test_tabs { css }
import server/scenarios { anonymous, kill, start }
import ./account { joined }
import ./main { play }

test "a bundle is started once, even if it's sent again after the server is killed" with scenarios {
  play(() => {
    ann = joined("ann")
    same_call = ann.with_header("idempotency-key", "k1")
    id = same_call.send(Server.bundles.create(Details { name: "Spring" }))
    kill()
    start([])
    expect same_call.send(Server.bundles.create(Details { name: "Spring" })) == id
    expect ann.send(Server.bundles.list()).map(it => it.id) == [id]
    expect anonymous().send(Server.bundles.list()) fails e and e.kind is :signed_out
  })
}

test "a writer starts a bundle, but not without a name" with scenarios, test_tabs {
  play(() => {
    tab = joined("ann").open_tab("/studio")
    tab.click("New bundle")
    tab.type("Name", " ")
    tab.click("Start bundle")
    expect tab.is_visible("Name the bundle, in up to 80 characters.")
    tab.type("Name", "Spring")
    tab.click("Start bundle")
    expect tab.is_visible("Spring")
  })
}

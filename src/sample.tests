import test_tabs { css, open_tab }
import server/scenarios
import ./account { signed_in }
import ./main { play }
import ./people { invited }

test "only an admin loads the sample, and only into an empty site" with scenarios, test_tabs {
  play(() => {
    (admin, pat) = (signed_in("admin"), invited("pat", :publisher).0)
    expect not pat.open_tab("/studio").is_visible("Load the sample site")
    expect pat.send(Server.sample.load()) fails e and e.kind is :forbidden

    tab = admin.open_tab("/studio")
    tab.click("Load the sample site")
    expect tab.texts(css(".timeline h3"))
      == ["Spring blend", "Coffee club", "Retire the winter roast"]
    expect tab.texts(css("aside .status")) == ["Would break 1 link", "Would break 2 links"]
    expect open_tab("/").texts(css("nav a")) == ["Coffee", "Visit"]
    expect admin.send(Server.sample.load()) fails e and e.message.contains("no bundles")
  })
}

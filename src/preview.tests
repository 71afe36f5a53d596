import test_tabs { css, role }
import server/scenarios
import server/scenarios { anonymous, wait }
import ./account { joined, signed_in }
import ./main { play }
import ./sample
import ./team { march }

with scenarios

test "a writer steps through the releases, and follows links at that moment" with test_tabs {
  play(() => {
    signed_in("admin").send(Server.sample.load())
    tab = joined("ann").open_tab("/studio")
    tab.click("Preview Thu, Mar 4, 2027, 9:00 AM")
    expect tab.texts(css(".website h1")) == ["Spring is in the cup"]
    tab.click("Meet First Light")
    expect tab.texts(css(".website h1")) == ["First Light"]
    tab.type("Any moment", "2027-03-04T08:59")
    expect tab.texts(css(".website h1")) == ["No page here"]

    tab.click(css(".stops strong", text: "Retire the winter roast"))
    expect tab.texts(css(".page-list span"))
      == ["/", "/club", "/club/questions", "/coffee", "/coffee/first-light", "/visit"]
    expect tab.texts(css(".page-list small"))[3] == "Retire the winter roast"
    tab.click("Harbor & Pine")
    expect tab.is_visible("As of Thu, Mar 18, 2027, 9:00 AM") and tab.count(css(".reached")) == 4
    tab.click(css(".stops strong", text: "Now"))
    expect tab.texts(css(".website h1")) == ["Good coffee for gray mornings"]
  })
}

test "a draft's preview marks the links that are broken at each moment" with test_tabs {
  play(() => {
    signed_in("admin").send(Server.sample.load())
    tab = joined("ann").open_tab("/studio")
    tab.click("Brewing classes")
    tab.click("Preview it")
    expect tab.texts(css("a.broken")) == ["Book a place"]
    tab.click(css(".stops strong", text: "Retire the winter roast"))
    expect tab.texts(css("a.broken")) == ["Winter Roast", "Book a place"]
    expect tab.texts(css(".problems p"))
      == ["/classes links to /coffee/winter-roast", "/classes links to /classes/book"]

    tab.click(css(".stops strong", text: "Now"))
    expect tab.texts(css(".website h1")) == ["Learn to brew"]
    tab.click(role(:switch, "Brewing classes"))
    expect tab.is_visible("No page here") and tab.is_visible("Every link works at this moment.")
  })
}

test "visitors get just what the preview promised, but can't preview" {
  play(() => {
    admin = signed_in("admin")
    admin.send(Server.sample.load())
    (address, at) = (each("/", "/club"), march(4))
    promised = admin.send(Server.preview.get(address, at, [])).screen
    expect anonymous().send(Server.preview.get(address, at, [])) fails e and e.kind is :signed_out
    wait(at - Clock.now())
    expect anonymous().send(Server.website.read(address)) == promised
  })
}

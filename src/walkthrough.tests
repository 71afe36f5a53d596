// The example in README.md, step by step. If this has to change, so does that.
import test_tabs { BrowserTab, css, open_tab }
import server/scenarios
import server/scenarios { wait }
import ./account { sign_in_by_form }
import ./main { play }

fn add_page(tab: BrowserTab, title: Str, address: Str, text: Str) {
  tab.click("Add a page")
  tab.type("Title", title)
  tab.type("Address", address)
  tab.click("Start writing")
  tab.type("Text", text)
  tab.click("Save page")
}

// A scene starts just after 09:00.
fn choose_a_time(tab: BrowserTab) {
  tab.click("Schedule…")
  tab.type("Release time", "2027-03-01T09:02")
}

test "a first bundle is refused for a broken link, mended, and goes live at its time"
    with scenarios, test_tabs {
  play(() => {
    tab = open_tab("/studio")
    sign_in_by_form(tab, "admin", "a-password")
    tab.click("New bundle")
    tab.type("Name", "Opening")
    tab.click("Start bundle")
    add_page(tab, "Home", "/", "Come and see [our shop](/shop).")

    choose_a_time(tab)
    expect tab.texts(css("dialog .problems p")) == ["/ links to /shop"]
    expect tab.has_text(css("dialog .problems small"), "Nobody has written that page.")
    expect tab.is_disabled("Set this time")
    tab.click("Close")

    add_page(tab, "Shop", "/shop", "We sell beans and mugs.")
    choose_a_time(tab)
    expect tab.has_text(css("dialog"), "No link would break, then or later.")
    tab.click("Set this time")

    site = open_tab("/", browser: "visitor")
    expect site.is_visible("Coming soon")
    wait(2m)
    site.reload()
    expect site.texts(css("h1")) == ["Home"]
    site.click("our shop")
    expect site.is_visible("We sell beans and mugs.")
  })
}

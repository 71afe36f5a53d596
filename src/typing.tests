// A fix lands while a writer has unsaved typing in the same page.
import test_tabs { BrowserTab, css }
import server/scenarios
import server/scenarios { TestClient, wait }
import ./account { joined }
import ./editor
import ./main { play }
import ./page { Content }
import ./releases { Timing }
import ./story { builds_on, is_warned, text }
import ./team { carrying, march }

with scenarios

const with_both = "Meet Nova\nPrice 12\nOpen 9 to 5\nCall 111"

fn type_nova(tab: BrowserTab) {
  tab.type("Text", tab.value("Text").replace("Welcome", "Meet Nova"))
}

// Launch is an empty draft. Fix gets its time while a writer is typing, and they've pressed Save.
fn interrupted(pat: TestClient, fix_time: Timing) -> (Text, BrowserTab) {
  launch = team.start_bundle(pat, "Launch", aiming_for: march(10))
  tab = joined("ann").open_tab("/studio/bundles/{launch}/edit?page=/")
  type_nova(tab)
  fix = story.fix(pat)
  story.retitle(pat, fix, "Our shop")
  carrying(pat, fix, fix_time)
  wait(each(0s, 5s))
  tab.click("Save page")
  (launch, tab)
}

test "a first save that keeps the writer's text is behind the fix" with test_tabs {
  play(() => {
    pat = story.open_site()
    fix_time = each(Timing.now, Timing.at(march(3)))
    (launch, tab) = interrupted(pat, fix_time)
    tab.click("Keep mine")
    tab.click("Save page")
    expect tab.has_text(css(".change"), "This replaces the version from Fix")
    if each(true, false) {
      tab.click("Bring up to date")
      tab.click("Save it")
    } else {
      carrying(pat, launch, :at(march(10)))
    }

    expect pat.send(Server.editor.open(launch, "/")).content
      == Content { title: "Our shop", body: with_both }
    expect not is_warned(pat, launch)
    expect builds_on(pat, launch).join("") == if fix_time is :now { "" } else { "Fix" }
  })
}

test "a writer who takes the fix and types again isn't behind" with test_tabs {
  play(() => {
    pat = story.open_site()
    (launch, tab) = interrupted(pat, each(Timing.now, Timing.at(march(3))))
    tab.click("Use theirs")
    type_nova(tab)
    tab.click("Save page")
    expect text(pat, launch) == with_both.replace("\n", "|") and not is_warned(pat, launch)
  })
}

test "a later save is behind too, if the fix was carried into the page meanwhile" with test_tabs {
  play(() => {
    pat = story.open_site()
    hours = story.hours(pat)
    tab = pat.open_tab("/studio/bundles/{hours}/edit?page=/")
    type_nova(tab)
    carrying(pat, story.fix(pat), :now)
    for button in ["Save page", "Keep mine", "Save page"] { tab.click(button) }
    expect is_warned(pat, hours)
    team.bring_up_to_date(pat, hours, "/")
    expect text(pat, hours) == "Meet Nova|Price 12|Open 8 to 6|Call 111"
  })
}

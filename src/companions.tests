// Choosing bundles under "Together with", in the publisher's dialogs.
import test_tabs { BrowserTab, css }
import server/scenarios
import server/scenarios { TestClient, wait }
import ./account { signed_in }
import ./bundles
import ./main { play }
import ./studio { open_dialog }
import ./team { march }

with scenarios

const search = "Together with"

table Opener | button: Str       | is_scheduled: Bool | day: Int? {
  release    | "Release now…"    | false              | none
  schedule   | "Schedule…"       | false              | 5
  move       | "Move…"           | true               | 5
  cancel     | "Cancel release…" | true               | none
}

// Opens a dialog for Launch that's ready to be confirmed. Hours could go together with it.
fn ready_to_confirm(pat: TestClient, opener: Opener) -> BrowserTab {
  ids = [team.draft(pat, "Launch", "/launch"), team.draft(pat, "Hours", "/hours")]
  if opener.is_scheduled {
    for id in ids { team.schedule(pat, id, march(10)) }
  }

  tab = open_dialog(pat, ids[0], opener.button, day: opener.day)
  expect tab.is_enabled(css("dialog .primary"))
  tab
}

test "Enter in a search that has found nothing doesn't confirm the dialog" with test_tabs {
  play(() => {
    pat = signed_in("admin")
    tab = ready_to_confirm(pat, each(Opener.release, :schedule, :move, :cancel))
    before = pat.send(Server.bundles.list())
    for typed in ["", "Huors"] {
      tab.type(search, typed)
      tab.press_in(search, "enter")
      expect pat.send(Server.bundles.list()) == before and tab.count(css("dialog")) == 1
    }
  })
}

test "Enter picks the bundle that was found, and the button then releases both" with test_tabs {
  play(() => {
    pat = signed_in("admin")
    tab = ready_to_confirm(pat, :release)
    tab.type(search, "Hours")
    tab.press_in(search, "enter")
    expect pat.send(Server.bundles.list()).map(it => it.status) == [:draft, :draft]
    tab.click("Go live")
    expect pat.send(Server.bundles.list()).map(it => it.status) == [:released, :released]
  })
}

test "Enter in the release time sets it" with test_tabs {
  play(() => {
    pat = signed_in("admin")
    ready_to_confirm(pat, each(Opener.schedule, :move)).press_in("Release time", "enter")
    expect pat.send(Server.bundles.list())[0].release_time == march(5)
  })
}

table Keystroke | keys: Str {
  enter         | "enter"
  shift_enter   | "shift+enter"
  ctrl_enter    | "ctrl+enter"
  down          | "down"
  up            | "up"
  left          | "left"
  backspace     | "backspace"
}

table Query | words: Str {
  empty     | ""
  found     | "Ho"
  mistyped  | "Huors"
  itself    | "Launch"
}

// A key may also go to a chosen bundle's chip, if an earlier one has moved the focus there.
type SearchStep = type_in(Query) | press_in_search(Keystroke) | press(Keystroke)
type SearchSteps = List<SearchStep> where it.size <= 8

test "searching for a bundle never changes the schedule" (opener: Opener, steps: SearchSteps)
    with test_tabs {
  set_time_limit(5m)
  play(() => {
    pat = signed_in("admin")
    tab = ready_to_confirm(pat, opener)
    before = pat.send(Server.bundles.list())
    tab.click(search)
    for step in steps {
      match step {
        :type_in(query) => tab.type(search, query.words)
        :press_in_search(stroke) => tab.press_in(search, stroke.keys)
        :press(stroke) => tab.press(stroke.keys)
      }

      wait(1s)
      expect pat.send(Server.bundles.list()) == before and tab.count(css("dialog")) == 1
    }
  })
}

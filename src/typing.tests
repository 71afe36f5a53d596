// A fix lands while a writer has unsaved typing in the same page.
import test_tabs { BrowserTab, css }
import server/scenarios
import server/scenarios { TestClient, wait }
import ./account { joined }
import ./editor
import ./main { play }
import ./merge { Answer }
import ./page { Body, Content, MenuLabel, Title }
import ./releases { Timing }
import ./review
import ./story { is_warned, text }
import ./studio { OpenEditor }
import ./team { builds_on, carrying, march }
import ./updates

with scenarios

const with_both = "Meet Nova\nPrice 12\nOpen 9 to 5\nCall 111"

fn type_nova(tab: BrowserTab) {
  tab.type("Text", tab.value("Text").replace("Welcome", "Meet Nova"))
}

// Launch is an empty draft. Fix gets its time while a writer is typing, and they've pressed Save.
fn interrupted(pat: TestClient, fix_time: Timing) -> (Text, BrowserTab) {
  launch = team.start_bundle(pat, "Launch", aiming_for: march(10))
  tab = joined("ann").open_tab("/studio/bundles/{launch}/edit?page=/")
  type_nova(tab)
  fix = story.fix(pat)
  story.retitle(pat, fix, "Our shop")
  carrying(pat, fix, fix_time)
  wait(each(0s, 5s))
  tab.click("Save page")
  (launch, tab)
}

test "a first save that keeps the writer's text is behind the fix" with test_tabs {
  play(() => {
    pat = story.open_site()
    fix_time = each(Timing.now, Timing.at(march(3)))
    (launch, tab) = interrupted(pat, fix_time)
    tab.click("Keep mine")
    tab.click("Save page")
    expect tab.has_text(css(".change"), "This replaces the version from Fix")
    if each(true, false) {
      tab.click("Bring up to date")
      tab.click("Save it")
    } else {
      carrying(pat, launch, :at(march(10)))
    }

    expect pat.send(Server.editor.open(launch, "/")).content
      == Content { title: "Our shop", body: with_both }
    expect not is_warned(pat, launch)
    expect builds_on(pat, launch).join("") == if fix_time is :now { "" } else { "Fix" }
  })
}

test "a writer who takes the fix and types again isn't behind" with test_tabs {
  play(() => {
    pat = story.open_site()
    (launch, tab) = interrupted(pat, each(Timing.now, Timing.at(march(3))))
    tab.click("Use theirs")
    type_nova(tab)
    tab.click("Save page")
    expect text(pat, launch) == with_both.replace("\n", "|") and not is_warned(pat, launch)
  })
}

test "a writer who has only typed a title gets the fix's text, and isn't behind" with test_tabs {
  play(() => {
    pat = story.open_site()
    launch = team.start_bundle(pat, "Launch", aiming_for: march(10))
    tab = joined("ann").open_tab("/studio/bundles/{launch}/edit?page=/")
    tab.type("Title", "Nova")
    carrying(pat, story.fix(pat), :now)
    fixed = Content { title: "Nova", body: "Welcome\nPrice 12\nOpen 9 to 5\nCall 111" }
    tab.click("Save page")
    expect pat.send(Server.review.of(launch)).differences.is_empty()
    expect tab.value("Text") == fixed.body
    tab.click("Save page")
    expect pat.send(Server.editor.open(launch, "/")).content == fixed and not is_warned(pat, launch)
  })
}

test "a later save is behind too, if the fix was carried into the page meanwhile" with test_tabs {
  play(() => {
    pat = story.open_site()
    hours = story.hours(pat)
    tab = pat.open_tab("/studio/bundles/{hours}/edit?page=/")
    type_nova(tab)
    carrying(pat, story.fix(pat), :now)
    for button in ["Save page", "Keep mine", "Save page"] { tab.click(button) }
    expect is_warned(pat, hours)
    team.bring_up_to_date(pat, hours, "/")
    expect text(pat, hours) == "Meet Nova|Price 12|Open 8 to 6|Call 111"
  })
}

table Field | label: Str {
  text      | "Text"
  title     | "Title"
  site_name | "Site name"
}

// A colleague can save the launch's page too, bring it up to date or discard it.
type Step =
  | type_in(Field)
  | fix(Field)
  | save
  | keep_mine
  | use_theirs
  | colleague_saves
  | colleague_updates
  | colleague_discards
  | reload
  | reopen
  | go_offline
  | go_online

type Steps = List<Step> where it.size <= 6

// The nth fix puts "#" and n at the end of a field.
fn land_fix(pat: TestClient, n: Int, field: Field, is_waiting: Bool) {
  fix = team.start_bundle(pat, "Fix", aiming_for: if is_waiting { march(2 + n) } else { none })
  var content = pat.send(Server.editor.open(fix, "/")).content
  match field {
    :text => content.body = Body.of("{content.body} #{n}") else never
    :title => content.title = Title.of("{content.title}#{n}") else never
    :site_name => content.menu_label = MenuLabel.of("{content.menu_label}#{n}") else never
  }

  team.edit_page(pat, fix, "/", content)
  if is_waiting { team.schedule(pat, fix, march(2 + n)) } else { team.release(pat, fix) }
}

fn take_in_fixes(pat: TestClient, id: Str) {
  count = pat.send(Server.updates.compare(id, "/", [])).conflicts.size
  team.bring_up_to_date(pat, id, "/", List.filled(count, Answer.take_incoming))
}

fn fixes_in(pat: TestClient, id: Str) -> Int {
  Content { title, menu_label, body } = pat.send(Server.editor.open(id, "/")).content
  "{title}{menu_label}{body}".bytes.count(byte => byte == '#')
}

// The writer only ever adds a "!" at the start of a field, so any fix that's missing was undone by
// the app.
fn expect_warning_just_if_undone(steps: [Step], are_fixes_waiting: Bool) {
  play(() => {
    (pat, ann) = (story.open_site(), joined("ann"))
    launch = team.start_bundle(pat, "Launch", aiming_for: march(28))
    var editing = OpenEditor(ann, launch), fix_count = 0
    finish: List<Step> = [:go_online, :save, :keep_mine, :save]
    for step in steps + finish {
      match step {
        :type_in(field) => editing.tab.type(field.label, "!{editing.tab.value(field.label)}")
        :fix(field) => {
          land_fix(pat, fix_count, field, are_fixes_waiting)
          fix_count += 1
        }
        :save => editing.save()
        :keep_mine => editing.answer_all("Keep mine")
        :use_theirs => editing.answer_all("Use theirs")
        :colleague_saves => team.reword(pat, launch, "/", "Open", "Open?")
        :colleague_updates => if is_warned(pat, launch) { take_in_fixes(pat, launch) }
        :colleague_discards => _ = team.discard(pat, launch, "/") fails _
        :reload => editing.reload()
        :reopen => editing.reopen()
        :go_offline => editing.go_offline()
        :go_online => editing.go_online()
      }

      editing.settle()
    }

    expect is_warned(pat, launch) == (fixes_in(pat, launch) < fix_count)
    marks = text(pat, launch).bytes.count(byte => byte == '!')
    if is_warned(pat, launch) { take_in_fixes(pat, launch) }
    expect fixes_in(pat, launch) == fix_count
    expect text(pat, launch).bytes.count(byte => byte == '!') == marks
  })
}

test "whatever happens while the editor is open, there's a warning just if a fix would be undone" (
  first: Steps,
  field: Field,
  then: Steps,
  are_fixes_waiting: Bool,
) with test_tabs {
  set_time_limit(5m)
  expect_warning_just_if_undone(first + [:type_in(field), :fix(field)] + then, are_fixes_waiting)
}

test "typing that the browser has kept doesn't come back as if it came after the fix"
    with test_tabs {
  set_time_limit(5m)
  field = each(Field.text, :title)
  var steps: List<Step> = [:type_in(field), :fix(field)]
  if each(false, true) { steps += [:save, :keep_mine] }
  if each(false, true) { steps.push(:type_in(field)) }
  steps.push(each(:reload, :reopen))
  expect_warning_just_if_undone(steps, are_fixes_waiting: false)
}

// Shorthand for what the team does in the browser.
import test_tabs { BrowserTab, css }
import server/scenarios { TestClient, wait }

pub fn screen_of(member: TestClient, id: Str) -> BrowserTab {
  member.open_tab("/studio/bundles/{id}")
}

// Presses a button on a bundle's screen. Given a `day` in March, it sets the time to noon on that.
pub fn open_dialog(publisher: TestClient, id: Str, button: Str, day: Int? = none) -> BrowserTab {
  tab = screen_of(publisher, id)
  tab.click(button)
  if day is some(it) { tab.type("Release time", "2027-03-{it.zero_pad(2)}T12:00") }
  tab
}

// A writer who has a bundle's home page open, for the tests that take random steps there.
pub type OpenEditor { writer: TestClient, address: Text, pub readonly tab: BrowserTab }

pub fn OpenEditor.new(writer: TestClient, id: Str) -> OpenEditor {
  address: Text = "/studio/bundles/{id}/edit?page=/"
  tab = writer.open_tab(address)
  tab.set_allowed(:dialogs, true)
  OpenEditor { writer, address, tab }
}

pub fn OpenEditor.save(self) { @tab.click("Save page") }

// Each field that both have changed asks whose words to keep.
pub fn OpenEditor.answer_all(self, label: Str) {
  for place in [".columns > :first-child", ".columns", "form"] {
    button = css("{place} button", text: label)
    if @tab.count(button) > 0 { @tab.click(button) }
  }
}

pub fn OpenEditor.go_offline(self) { @tab.set_network(:offline) }
pub fn OpenEditor.go_online(self) { @tab.set_network(:ok) }

pub fn OpenEditor.reload(self) {
  @go_online()
  @tab.reload()
}

pub fn OpenEditor.reopen(edit self) {
  @go_online()
  @tab.close()
  @tab = @writer.open_tab(@address)
}

// Lets a step take effect, and goes back to the editor if it was a save.
pub fn OpenEditor.settle(self) {
  wait(3s)
  if @tab.address() != @address { @tab.visit(@address) }
  @tab.set_allowed(:dialogs, true)
}

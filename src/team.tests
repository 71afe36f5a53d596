// Shorthand for what the team does, by the same calls that the page makes.
import calls { CallError, CallErrorKind, Edit, Seen }
import time
import server/scenarios { TestClient, anonymous, wait }
import ../share/addresses { Address }
import ./bundle { Details, Revision }
import ./bundles
import ./changes
import ./editor
import ./merge { Answer }
import ./page { Content }
import ./releases
import ./releases { Timing }
import ./updates
import ./website

pub fn start_bundle(writer: TestClient, name: Str, aiming_for: Moment? = none) -> Text {
  writer.send(Server.bundles.create(Details { name, aiming_for }))
}

pub fn add_page(writer: TestClient, id: Str, address: Str, title: Str, body: Str = "") {
  writer.send(Server.changes.add_page(id, address, title))
  edit_page(writer, id, address, Content { title, body })
}

pub fn copy_page(writer: TestClient, id: Str, from: Str, to: Str, title: Str = "A copy") {
  writer.send(Server.changes.add_page(id, to, title, copy_from: Address.of(from) else never))
}

pub fn edit_page(writer: TestClient, id: Str, address: Str, content: Content) {
  was = writer.send(Server.editor.open(id, address)).content
  _ = writer.send(Server.changes.save_page(id, address, Edit.of(was, content)))
}

// Changes some words, and leaves the rest as the editor gave it.
pub fn reword(writer: TestClient, id: Str, address: Str, from: Str, to: Str) {
  was = writer.send(Server.editor.open(id, address)).content
  edit_page(writer, id, address, Content { ..was, body: was.body.replace(from, to) })
}

pub fn discard(writer: TestClient, id: Str, address: Str) {
  writer.send(Server.changes.discard(seen(writer, id), address))
}

pub fn bring_up_to_date(writer: TestClient, id: Str, address: Str, answers: List<Answer> = []) {
  shown = writer.send(Server.updates.compare(id, address, answers))
  writer.send(Server.updates.save(id, address, Seen.of(shown.stamp), answers))
}

// The lines of a live page, of which there are none if there's no such page.
pub fn visitors_read(address: Str) -> List<Text> {
  article = anonymous().send(Server.website.read(address)).article else return []
  article.blocks.map(block => block.spans.map(span => span.text).join(""))
}

// The names of the waiting bundles that one of a bundle's pages builds on.
pub fn builds_on(member: TestClient, id: Str, address: Str = "/") -> List<Text> {
  member.send(Server.editor.open(id, address)).ties.map(tie => tie.earlier.name)
}

// A refusal has to give its reason, and be of one of these kinds. If it's left to `State.rules`,
// it's a server error.
pub fn accepts(refusals: [CallErrorKind], call: fn() fails CallError) -> Bool {
  call() catch refusal {
    expect refusals.has(refusal.kind)
    return false
  }

  true
}

// The bundle as it is now, to decide on.
pub fn seen(member: TestClient, id: Str) -> Seen<Revision> {
  listed = member.send(Server.bundles.list())
  Seen.of((listed.first_where(it => it.id == id) else panic("it isn't listed")).revision)
}

// Noon UTC on a day in March 2027. A scene starts on the morning of the 1st, which is a Monday.
pub fn march(day: Int) -> Moment { time.parse("2027-03-{day.zero_pad(2)}T12:00:00Z") else never }

pub fn wait_until(moment: Moment) { wait(moment - Clock.now()) }

// Starts a bundle that has one new page, which is named after it.
pub fn draft(writer: TestClient, name: Str, address: Str, body: Str = "") -> Text {
  id = start_bundle(writer, name)
  add_page(writer, id, address, name, body)
  id
}

pub fn schedule(publisher: TestClient, id: Str, at: Moment) {
  publisher.send(Server.releases.schedule(seen(publisher, id), [], at))
}

// Starts a bundle for a day in March, which changes some words on one page, and schedules it.
pub fn waiting(
  publisher: TestClient,
  name: Str,
  day: Int,
  address: Str,
  from: Str,
  to: Str,
) -> Text {
  id = start_bundle(publisher, name, aiming_for: march(day))
  reword(publisher, id, address, from, to)
  schedule(publisher, id, march(day))
  id
}

pub fn cancel(publisher: TestClient, id: Str) {
  publisher.send(Server.releases.cancel(seen(publisher, id), []))
}

// A scene's clock stands still between calls, so this waits until the release is in the past.
pub fn release(publisher: TestClient, id: Str) {
  publisher.send(Server.releases.release_now(seen(publisher, id), []))
  wait(1s)
}

// Makes a move as the dialog does while its switch is on.
pub fn carrying(publisher: TestClient, id: Text, timing: Timing) {
  shown = publisher.send(Server.releases.foresee([id], timing, is_carrying: true))
  carry = Seen.of(shown.carry.map(it => it.stamp))
  decided = seen(publisher, id)
  match timing {
    :at(at) => publisher.send(Server.releases.schedule(decided, [], at, carry: carry))
    :now => publisher.send(Server.releases.release_now(decided, [], carry: carry))
    :canceled => publisher.send(Server.releases.cancel(decided, [], carry: carry))
  }

  wait(1s)
}

pub fn carry_forward(publisher: TestClient, id: Str) {
  shown = publisher.send(Server.releases.foresee_carry(id)).carry
  publisher.send(Server.releases.carry_forward(id, Seen.of(shown.map(it => it.stamp))))
}

// Shorthand for what the team does, by the same calls that the page makes.
import calls { Edit, Seen }
import server/scenarios { TestClient }
import ./bundle { Details, Revision }
import ./bundles
import ./changes
import ./editor
import ./page { Content }

pub fn start_bundle(writer: TestClient, name: Str) -> Text {
  writer.send(Server.bundles.create(Details { name }))
}

pub fn add_page(writer: TestClient, id: Str, address: Str, title: Str, body: Str = "") {
  writer.send(Server.changes.add_page(id, address, title))
  edit_page(writer, id, address, Content { title, body })
}

pub fn edit_page(writer: TestClient, id: Str, address: Str, content: Content) {
  was = writer.send(Server.editor.open(id, address)).content
  _ = writer.send(Server.changes.save_page(id, address, Edit.of(was, content)))
}

// The bundle as it is now, to decide on.
pub fn seen(member: TestClient, id: Str) -> Seen<Revision> {
  listed = member.send(Server.bundles.list())
  Seen.of((listed.first_where(it => it.id == id) else panic("it isn't listed")).revision)
}

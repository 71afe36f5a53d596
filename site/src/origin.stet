// Remembers which version of a page the editor's unsaved typing was made from.
import editing { Draft }
import ../../src/editor { OpenPage }
import ../../src/page { Content }

// What the server had in each field, and what that field started from.
pub data Origin { content: Content, start: Content }

pub fn Origin.new(opened: OpenPage) -> Origin {
  Origin { content: opened.content, start: opened.start else opened.content }
}

// The form takes in the server's `latest` words, but not in a field that has been typed in. So that
// field keeps its origin, and the others get the new one.
pub fn Origin.followed(self, latest: Origin, draft: Draft<Content>) -> Origin {
  (was, now) = (@content, latest.content)
  var next = copy latest
  if now.title != was.title and now.title != draft.title.text() {
    (next.content.title, next.start.title) = (was.title, @start.title)
  }

  if now.menu_label != was.menu_label and now.menu_label != draft.menu_label.text() {
    (next.content.menu_label, next.start.menu_label) = (was.menu_label, @start.menu_label)
  }

  if now.body != was.body and now.body != draft.body.text() {
    (next.content.body, next.start.body) = (was.body, @start.body)
  }

  next
}

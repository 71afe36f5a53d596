// What the editor remembers of where its unsaved typing came from. The form follows the server's
// page, but a field that has been typed in keeps its words, which may be from an earlier version.
import editing { Draft }
import ../../share/sources
import ../../share/sources { Source }
import ../../src/editor { OpenPage }
import ../../src/origin { Origin }
import ../../src/page { Content }

pub type Memory {
  // The waiting changes whose words the form has had since it last matched the server's page.
  pub readonly sources: List<Source>,

  // The server tells those words by the page's starting version, so it has to know if that has
  // changed in the same time. `last_start` is the last that it sent.
  last_start: Content?,
  start_has_changed: Bool = false,

  // Typing that began before a fix landed doesn't have that fix, so it's saved with the starting
  // version that it was made from.
  fields: FieldOrigins,

  // A reload forgets all this, but puts typing back if its field starts as it did before. So typing
  // isn't stored once a waiting bundle's words have come in since the editor opened.
  first_content: Content,
  pub readonly may_store_typing: Bool = true,
}

pub fn Memory.new(opened: OpenPage) -> Memory {
  Memory {
    sources: opened.builds_on,
    last_start: opened.start,
    fields: FieldOrigins(opened),
    first_content: opened.content,
  }
}

// Call this whenever the server's page or the form changes.
pub fn Memory.follow(edit self, opened: OpenPage, draft: Draft<Content>) {
  if draft.value() == opened.content {
    (@sources, @start_has_changed) = ([], false)
  } else if opened.start != @last_start {
    @start_has_changed = true
  }

  @sources += sources.besides(opened.builds_on, @sources)
  @last_start = opened.start
  @fields = @fields.followed(FieldOrigins(opened), draft)
  if opened.content != @first_content and not opened.builds_on.is_empty() {
    @may_store_typing = false
  }
}

// What a save tells the server.
pub fn Memory.origin(self, opened: OpenPage) -> Origin {
  Origin {
    sources: @sources,
    start_has_changed: @start_has_changed,
    earlier_start: if @fields.start == FieldOrigins(opened).start { none } else { @fields.start },
  }
}

// What the server had in each field, and what that field started from.
data FieldOrigins { content: Content, start: Content }

fn FieldOrigins.new(opened: OpenPage) -> FieldOrigins {
  FieldOrigins { content: opened.content, start: opened.start else opened.content }
}

// A field that has kept its typing keeps its origin, and the others get the `latest`.
fn FieldOrigins.followed(self, latest: FieldOrigins, draft: Draft<Content>) -> FieldOrigins {
  (was, now) = (@content, latest.content)
  var next = copy latest
  if now.title != was.title and now.title != draft.title.text() {
    (next.content.title, next.start.title) = (was.title, @start.title)
  }

  if now.menu_label != was.menu_label and now.menu_label != draft.menu_label.text() {
    (next.content.menu_label, next.start.menu_label) = (was.menu_label, @start.menu_label)
  }

  if now.body != was.body and now.body != draft.body.text() {
    (next.content.body, next.start.body) = (was.body, @start.body)
  }

  next
}

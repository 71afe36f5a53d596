// A bundle is a set of changes to the site's pages that go live together.

// A form shows the message that follows each `where`.
pub type BundleName = Text
  where not it.is_blank() and it.char_count() <= 80, "Name the bundle, in up to 80 characters."

pub type Note = Text where it.char_count() <= 1_000, "Keep the note to 1,000 characters."

// `aiming_for` is the time that the writers have in mind. It doesn't release anything.
pub data Details { name: BundleName, note: Note = "", aiming_for: Moment? = none }

pub data Bundle { details: Details, author_id: Text }

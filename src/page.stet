// One page of the site.
import ../share/page_text
import ../share/page_text { Block }

pub type Title = Text
  where not it.is_blank() and it.char_count() <= 120,
    "Give the page a title of up to 120 characters."

pub type MenuLabel = Text where it.char_count() <= 30, "Keep the menu label to 30 characters."
pub type Body = Text where it.char_count() <= 20_000, "Keep the text to 20,000 characters."

// What a writer types. A page whose `menu_label` is blank isn't in the site's menu.
pub data Content { title: Title, menu_label: MenuLabel = "", body: Body = "" }

// `blocks` has its links as they were read when it was saved, so show a page `under` today's names.
pub data Page { content: Content, blocks: List<Block> }

pub fn Page.new(content: Content, own_hosts: [Text] = []) -> Page {
  Page { content, blocks: page_text.parse(content.body, own_hosts) }
}

pub fn Page.under(self, own_hosts: [Text]) -> Page {
  Page { content: @content, blocks: page_text.under(@blocks, own_hosts) }
}

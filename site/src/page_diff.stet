// Shows what's different between two versions of a page.
import extra/diff_view
import extra/prose_diff
import extra/prose_diff { Paragraph }
import ../../share/page_text { BlockKind, Span }
import ../../src/page { Page }

pub view PageDiff(before: Page?, after: Page?) {
  <diff_view.Prose class="page-diff" before={paragraphs(before)} after={paragraphs(after)}/>
}

fn paragraphs(found: Page?) -> List<Paragraph> {
  Page { content, blocks } = found else return []
  var all: List<Paragraph> = [plain(:heading(1), content.title)]
  if not content.menu_label.is_blank() {
    all.push(plain(:paragraph, "In the menu as “{content.menu_label}”"))
  }

  all + blocks.map(block => Paragraph { kind: kind_of(block.kind), spans: block.spans.map(marked) })
}

fn plain(kind: prose_diff.Kind, text: Str) -> Paragraph {
  Paragraph { kind, spans: [prose_diff.Span { text }] }
}

table kind_of(kind: BlockKind) -> prose_diff.Kind {
  :paragraph => :paragraph
  :heading   => :heading(2)
  :bullet    => :bullet(1)
  :quote     => :quote
}

fn marked(span: Span) -> prose_diff.Span {
  var marks = List<prose_diff.Mark>()
  if span.is_bold { marks.push(:bold) }
  if span.link is some(:page(target) | :outside(target)) { marks.push(:link(target)) }
  prose_diff.Span { text: span.text, marks }
}

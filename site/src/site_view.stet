// Draws the site, for visitors, for the preview and for the editor. Each of those has its own way
// to draw a link to a page, and `page_link` is given that link's address and its words.
import ../../share/addresses
import ../../share/page_text { Block, Span }
import ../../src/website { Article, Screen }

pub view SiteView(screen: Screen, page_link: view(Text, Text), no_page: view()) {
  <div class="website">
    <header>
      if screen.name is some(name) {
        <span class="site-name">page_link(addresses.home, name)</span>
      }
      <nav aria-label="Site">
        for item in screen.menu { page_link(item.address, item.label) }
      </nav>
    </header>
    if screen.article is some(article) {
      <ArticleView article={article}>
        view link(address, words) { page_link(address, words) }
      </ArticleView>
    } else {
      <article>no_page()</article>
    }
  </div>
}

pub view ArticleView(article: Article, link: view(Text, Text)) {
  <article>
    <h1>{article.title}</h1>
    for i, run in runs(article.blocks) key i {
      <RunView run={run}>
        view words(block) {
          for j, span in block.spans key j {
            <SpanView span={span}>
              view page_link(address, text) { link(address, text) }
            </SpanView>
          }
        }
      </RunView>
    }
  </article>
}

// Bullets that follow one another are one list. Any other block is a run by itself.
fn runs(blocks: [Block]) -> List<List<Block>> {
  var found = List<List<Block>>()
  for i, block in blocks {
    continues_list = i > 0 and block.kind is :bullet and blocks[i - 1].kind is :bullet
    if continues_list { found[found.size - 1].push(block) } else { found.push([block]) }
  }

  found
}

view RunView(run: [Block], words: view(Block)) {
  first = run.first() else return

  match first.kind {
    :heading => <h2>words(first)</h2>
    :quote => <blockquote>words(first)</blockquote>
    :bullet => <ul>
      for i, block in run key i { <li>words(block)</li> }
    </ul>
    :paragraph => <p class.call-to-action={is_lone_link(first)}>words(first)</p>
  }
}

fn is_lone_link(block: Block) -> Bool { block.spans is [only] and only.link is not none }

view SpanView(span: Span, page_link: view(Text, Text)) {
  <Emphasis is_bold={span.is_bold}>
    match span.link {
      some(:page(address)) => page_link(address, span.text)
      some(:outside(url)) => <a href={safe_href(url)} rel="external noreferrer">{span.text}</a>
      none => "{span.text}"
    }
  </Emphasis>
}

view Emphasis(is_bold: Bool, children: view()) {
  if is_bold { <strong>children()</strong> } else { children() }
}

// The site, as visitors read it.
import unicode
import server/backend { Now }
import ../share/addresses
import ../share/page_text { Block }
import ./access
import ./state { State }
import ./timeline
import ./timeline { Site }

pub data MenuItem { key address: Text, label: Text }
pub data Article { title: Text, blocks: List<Block> }

// All that's on a visitor's screen comes in one reply, so it can't be from both sides of a release.
// `name` is none if there's no home page for it to link to, and `article` if there's no such page.
pub data Screen { name: Text?, menu: List<MenuItem>, article: Article? }

export query read(db: State, now: Now, address: Text) -> Screen by anyone {
  screen(timeline.site_at(access.released_versions(db, now), now), address)
}

pub fn screen(site: Site, address: Str) -> Screen {
  found = site.get(addresses.tidy(address))?.page
  Screen {
    name: site_name(site),
    menu: menu(site),
    article: found.map(page => Article { title: page.content.title, blocks: page.blocks }),
  }
}

fn site_name(site: Site) -> Text? {
  home = (try site.get(addresses.home)?.page).content
  if home.menu_label.is_blank() { "Home" } else { Text(home.menu_label) }
}

fn menu(site: Site) -> List<MenuItem> {
  // The link check doesn't look at the menu, since that can't lead to a page that isn't there.
  claim every item in result { timeline.has_page(site, item.address) }

  var items = List<MenuItem>()
  for address, version in site {
    label = (version.page else continue).content.menu_label
    if address != addresses.home and not label.is_blank() {
      items.push(MenuItem { address, label })
    }
  }

  items.sorted_by(item => unicode.lower(item.label))
}

// The site, as visitors read it.
import unicode
import server/backend { Now }
import ../share/addresses
import ../share/page_text
import ../share/page_text { Block }
import ./access
import ./page { Page }
import ./settled
import ./state { State }
import ./timeline
import ./timeline { Site, Version }

pub data MenuItem { key address: Text, label: Text }
pub data Article { title: Text, blocks: List<Block> }

// All that's on a visitor's screen comes in one reply, so it can't be from both sides of a release.
// `name` is none if there's no home page for it to link to, and `article` if there's no such page.
pub data Screen { name: Text?, menu: List<MenuItem>, article: Article? }

// Whether this is the screen for `address`, on a site whose pages are those that `page_at` gives.
pub spec fn Screen.shows(
  self,
  address: Str,
  own_hosts: [Text],
  page_at: fn(Text) -> Frozen<Page>?,
) -> Bool {
  @article == page_at(addresses.tidy(address)).map(page => Article {
    title: page.content.title,
    blocks: page_text.under(page.blocks, own_hosts),
  })
    and is_site_name(@name, page_at(addresses.home))
    and every item: MenuItem { @menu.has(item) == is_menu_item(item, page_at(item.address)) }
}

spec fn is_site_name(name: Text?, home: Frozen<Page>?) -> Bool {
  page = home else return name is none
  label = page.content.menu_label
  name is some(text) and if label.is_blank() { text == "Home" } else { text == label }
}

spec fn is_menu_item(item: MenuItem, page: Frozen<Page>?) -> Bool {
  page is some(found)
    and item.label == found.content.menu_label
    and not item.label.is_blank()
    and item.address != addresses.home
}

export query read(now: Now, address: Text) -> Screen by anyone {
  claim succeeds == (settled.state_at(now) returned _)
  claim every settled.state_at(_) returned db {
    succeeds and result.shows(address, db.own_hosts, it => db.page_at(it, now))
  }

  screen_at(settled.state_at(now), now, address)
}

fn screen_at(db: State, now: Moment, address: Text) -> Screen {
  claim result.shows(address, db.own_hosts, it => db.page_at(it, now))

  proof timeline.same_without_later(db.versions(), now)
  screen(timeline.site_at(access.released_versions(db, now), now), db.own_hosts, address)
}

pub fn screen(site: Site, own_hosts: [Text], address: Str) -> Screen {
  claim result.shows(address, own_hosts, it => site.get(it)?.page)

  found = site.get(addresses.tidy(address))?.page
  Screen {
    name: site_name(site),
    menu: menu(site),
    article: found.map(page => Article {
      title: page.content.title,
      blocks: page.under(own_hosts).blocks,
    }),
  }
}

fn site_name(site: Site) -> Text? {
  home = (try site.get(addresses.home)?.page).content
  if home.menu_label.is_blank() { "Home" } else { Text(home.menu_label) }
}

fn menu(site: Site) -> List<MenuItem> {
  // The link check doesn't look at the menu, since that can't lead to a page that isn't there.
  claim every item in result { timeline.has_page(site, item.address) }
  claim every item: MenuItem {
    result.has(item) == is_menu_item(item, site.get(item.address)?.page)
  }

  var items = List<MenuItem>()
  for address, version in site {
    invariant every item: MenuItem {
      items.has(item)
        == (not _rest.has(item.address) and is_menu_item(item, site.get(item.address)?.page))
    }

    label = (version.page else continue).content.menu_label
    if address != addresses.home and not label.is_blank() {
      items.push(MenuItem { address, label })
    }
  }

  items.sorted_by(item => plain_letters(item.label))
}

// So that Éclairs is among the Es.
fn plain_letters(label: Str) -> Text {
  var letters = ""
  for char in unicode.nfd(unicode.lower(label)).chars {
    if unicode.mark_category(char) is none { letters.push_char(char) }
  }

  letters
}

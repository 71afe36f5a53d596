// Plays a schedule forward, and finds the links that would lead nowhere.
import ../share/page_text
import ./timeline
import ./timeline { Site, Version }

// At the moment `at`, the page at `from` links to `to`, where there's no page.
pub data BrokenLink { at: Moment, from: Text, to: Text }

// What a visitor would call a broken link. It shares no code with the search below.
pub spec fn is_broken(site: Site, from: Text, to: Text) -> Bool {
  site.get(from) is some(source)
    and source.page is some(page)
    and page_text.links_to(page.blocks, to)
    and not (site.get(to) is some(target) and target.page is not none)
}

// The same, with no need to work out the whole site.
pub spec fn is_broken_at(versions: [Version], moment: Moment, from: Text, to: Text) -> Bool {
  timeline.showing(versions, from, moment)?.page is some(page)
    and page_text.links_to(page.blocks, to)
    and timeline.showing(versions, to, moment)?.page is none
}

pub spec fn all_work(versions: [Version], now: Moment) -> Bool {
  every link: BrokenLink {
    link.at < now or not is_broken_at(versions, link.at, link.from, link.to)
  }
}

// Each link is listed with the moment at which it first breaks, earliest first.
pub fn broken_from(versions: [Version], now: Moment) -> List<BrokenLink> {
  claim result.is_empty() == all_work(versions, now)

  // The list doesn't grow with the number of releases that a link stays broken through.
  claim every i in 0..result.size {
    every j in 0..i {
      result[i].from != result[j].from or result[i].to != result[j].to
    }
  }

  // There are no false alarms.
  claim every link in result {
    link.at >= now and is_broken_at(versions, link.at, link.from, link.to)
  }

  // No broken link is missed, even at a moment between two releases or long after the last.
  claim every link: BrokenLink {
    if link.at >= now and is_broken_at(versions, link.at, link.from, link.to) {
      any found in result {
        found.from == link.from and found.to == link.to and found.at <= link.at
      }
    }
  }

  moments = timeline.moments_from(versions, now)
  broken =
    first_breaks(versions, moments).map((ends, at) => BrokenLink { at, from: ends.0, to: ends.1 })

  // The site at any moment is the one that was checked at the last change before it.
  prove every link: BrokenLink {
    if link.at >= now and is_broken_at(versions, link.at, link.from, link.to) {
      any found in broken {
        found.from == link.from and found.to == link.to and found.at <= link.at
      }
    }
  } by {
    checked = moments.filter(moment => moment <= link.at).max() else now
    prove moments.has(checked) and checked <= link.at
    timeline.same_between_versions(versions, checked, link.at)
    prove is_broken_at(versions, checked, link.from, link.to)
  }

  broken
}

// The earliest of `moments` at which each link is broken, by its two ends.
fn first_breaks(versions: [Version], moments: [Moment]) -> Map<(Text, Text), Moment> {
  claim every ends, at in result {
    moments.has(at) and is_broken_at(versions, at, ends.0, ends.1)
  }

  claim every link: BrokenLink {
    if moments.has(link.at) and is_broken_at(versions, link.at, link.from, link.to) {
      is_noted(result, link)
    }
  }

  var since = Map<(Text, Text), Moment>()
  for moment in moments { note_each(edit since, broken_at(versions, moment)) }

  since
}

spec fn is_noted(since: Map<(Text, Text), Moment>, link: BrokenLink) -> Bool {
  since.get((link.from, link.to)) is some(at) and at <= link.at
}

fn note_each(edit since: Map<(Text, Text), Moment>, links: [BrokenLink]) {
  claim every link: BrokenLink {
    if links.has(link) or is_noted(old since, link) { is_noted(since, link) }
  }

  claim every ends, at in since {
    (old since).get(ends) == at or links.has(BrokenLink { at, from: ends.0, to: ends.1 })
  }

  for link in links {
    edit first = since.get_or_insert((link.from, link.to), link.at)
    first = min(first, link.at)
  }
}

pub fn broken_at(versions: [Version], at: Moment) -> List<BrokenLink> {
  claim every link: BrokenLink {
    result.has(link) == (link.at == at and is_broken_at(versions, at, link.from, link.to))
  }

  site = timeline.site_at(versions, at)
  var broken = List<BrokenLink>()
  for from, _ in site {
    invariant every link: BrokenLink {
      broken.has(link)
        == (link.at == at and not _rest.has(link.from) and is_broken(site, link.from, link.to))
    }

    broken.append(missing_from(site, from).map(to => BrokenLink { at, from, to }))
  }

  broken
}

// The addresses that the page at `from` links to, but which have no page.
fn missing_from(site: Site, from: Text) -> List<Text> {
  claim every to: Text { result.has(to) == is_broken(site, from, to) }

  page = site.get(from)?.page else return []
  page_text.linked_pages(page.blocks).keys().filter(to => not timeline.has_page(site, to))
}

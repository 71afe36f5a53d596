// Plays a schedule forward, and finds the links that would lead nowhere.
import ../share/page_text
import ./timeline
import ./timeline { Site, Version }

// At the moment `at`, the page at `from` links to `to`, where there's no page.
pub data BrokenLink { at: Moment, from: Text, to: Text }

// What a visitor would call a broken link. It shares no code with the search below.
pub spec fn is_broken(site: Site, from: Text, to: Text) -> Bool {
  site.get(from) is some(source)
    and source.page is some(page)
    and page_text.links_to(page.blocks, to)
    and not (site.get(to) is some(target) and target.page is not none)
}

// A link is listed once for each change to the site that leaves it broken, earliest first.
pub fn broken_from(versions: [Version], now: Moment) -> List<BrokenLink> {
  // There are no false alarms.
  claim every link in result {
    link.at >= now and is_broken(timeline.site_at(versions, link.at), link.from, link.to)
  }

  timeline.moments_from(versions, now).flat_map(moment => broken_at(versions, moment))
}

// No broken link is missed, even at a moment between two releases or long after the last.
pub proof fn none_is_missed(versions: [Version], now: Moment, later: Moment, from: Text, to: Text) {
  require later >= now and is_broken(timeline.site_at(versions, later), from, to)
  claim any link in broken_from(versions, now) {
    link.from == from and link.to == to and link.at <= later
  }

  // The site at `later` is the one that was checked at the last change before it.
  checked = timeline.moments_from(versions, now).filter(moment => moment <= later).max() else now
  timeline.same_between_versions(versions, checked, later)
  prove broken_at(versions, checked).has(BrokenLink { at: checked, from, to })
}

pub fn broken_at(versions: [Version], at: Moment) -> List<BrokenLink> {
  claim every link: BrokenLink {
    result.has(link)
      == (link.at == at and is_broken(timeline.site_at(versions, at), link.from, link.to))
  }

  site = timeline.site_at(versions, at)
  var broken = List<BrokenLink>()
  for from, _ in site {
    invariant every link: BrokenLink {
      broken.has(link)
        == (link.at == at and not _rest.has(link.from) and is_broken(site, link.from, link.to))
    }

    broken.append(missing_from(site, from).map(to => BrokenLink { at, from, to }))
  }

  broken
}

// The addresses that the page at `from` links to, but which have no page.
fn missing_from(site: Site, from: Text) -> List<Text> {
  claim every to: Text { result.has(to) == is_broken(site, from, to) }

  page = site.get(from)?.page else return []
  page_text.linked_pages(page.blocks).keys().filter(to => not timeline.has_page(site, to))
}

// Two bundles change `address` at the same moment, so one of them wouldn't be seen whole.
pub data Clash { at: Moment, address: Text, bundle_id: Text, other_bundle_id: Text }

pub fn clashes_from(versions: [Version], now: Moment) -> List<Clash> {
  claim result.is_empty() == every one in versions {
    every other in versions {
      if one.at >= now and one.at == other.at and one.address == other.address {
        one.bundle_id == other.bundle_id
      }
    }
  }

  coming = versions.filter(version => version.at >= now)
  coming.flat_map(one => coming.filter_map(other => clash_between(one, other)))
}

// Each pair comes up twice, so this only reports it in one order.
fn clash_between(one: Version, other: Version) -> Clash? {
  if one.at != other.at or one.address != other.address or one.bundle_id >= other.bundle_id {
    return none
  }

  Clash {
    at: one.at,
    address: one.address,
    bundle_id: one.bundle_id,
    other_bundle_id: other.bundle_id,
  }
}

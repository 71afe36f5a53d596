// Works out the site at any moment. Nothing runs when a bundle's time comes: its versions just
// start to count, all at once, since they share that time.
import ../share/page_text
import ./page { Page }

// From `at` until a later version, `address` shows `page`, which is none if it has been removed.
pub data Version { address: Text, at: Moment, bundle_id: Text, page: Frozen<Page>? }

// The version that each address has at one moment.
pub type Site = Map<Text, Version>

// The newest version of a page whose time has come. If two have the same time, it's the last.
pub spec fn showing(versions: [Version], address: Text, moment: Moment) -> Version? {
  claim if result is some(shown) {
    shown.address == address and shown.at <= moment and versions.has(shown)
  }

  claim every version in versions {
    if version.address == address and version.at <= moment {
      result is some(shown) and shown.at >= version.at
    }
  }

  last = versions.last() else return none
  other = showing(versions[..versions.size - 1], address, moment)
  if last.address != address or last.at > moment { return other }
  if other is some(rival) and rival.at > last.at { other } else { last }
}

// The versions may be in any order.
pub fn site_at(versions: [Version], moment: Moment) -> Site {
  claim every address: Text {
    identical(result.get(address), showing(versions, address, moment))
  }

  // Nothing is shown before its time.
  claim every address, shown in result {
    shown.address == address and shown.at <= moment and versions.has(shown)
  }

  // Everything whose time has come is shown, until something at least as late replaces it.
  claim every version in versions {
    if version.at <= moment {
      result.get(version.address) is some(shown) and shown.at >= version.at
    }
  }

  var site = Map<Text, Version>()
  for version in versions {
    if version.at > moment { continue }
    if site.get(version.address) is some(other) and other.at > version.at { continue }
    site[version.address] = version
  }

  site
}

// The version that a change to `address` at `moment` replaces. Unlike `site_at`, it leaves out one
// at that very moment, which is the change itself or one that it clashes with.
pub fn last_before(versions: [Version], address: Text, moment: Moment) -> Version? {
  claim if result is some(found) {
    found.address == address and found.at < moment and any it in versions { identical(it, found) }
  }

  claim every version in versions {
    if version.address == address and version.at < moment {
      result is some(found) and found.at >= version.at
    }
  }

  versions.filter(it => it.address == address and it.at < moment).max_by(it => it.at)
}

pub fn has_page(site: Site, address: Text) -> Bool {
  site.get(address) is some(version) and version.page is not none
}

// The site only changes at the moments that have a version.
pub proof fn same_between_versions(versions: [Version], first: Moment, second: Moment) {
  require every version in versions { (version.at <= first) == (version.at <= second) }
  claim every address: Text {
    identical(showing(versions, address, first), showing(versions, address, second))
  }

  if versions.size > 0 {
    same_between_versions(versions[..versions.size - 1], first, second)
  }
}

// Versions whose time hasn't come make no difference.
pub proof fn same_without_later(versions: [Version], moment: Moment) {
  claim every address: Text {
    identical(
      showing(versions.filter(it => it.at <= moment), address, moment),
      showing(versions, address, moment),
    )
  }

  if versions.size > 0 { same_without_later(versions[..versions.size - 1], moment) }
}

fn Version.page_under(self, own_hosts: [Text]) -> Frozen<Page>? {
  claim (result is none) == (@page is none)
  claim if @page is some(saved) and page_text.under(saved.blocks, own_hosts) returns blocks {
    result?.blocks == blocks
  }

  page = try @page
  if page_text.reads_as_saved(page.blocks, own_hosts) {
    page
  } else {
    Frozen.of(page.under(own_hosts))
  }
}

// The versions with their links as visitors get them, on a site that goes by these names.
pub spec fn under(versions: [Version], own_hosts: [Text]) -> List<Version> {
  versions.map(it => Version { ..it, page: it.page_under(own_hosts) })
}

// The same, to check from `now` on. Most of a site's history has been replaced by then, and reading
// its links again would only take time.
pub fn read_from(versions: [Version], own_hosts: [Text], now: Moment) -> List<Version> {
  claim every address: Text {
    every moment: Moment {
      if moment >= now {
        page = showing(versions, address, moment)?.page_under(own_hosts)
        showing(result, address, moment)?.page == page
          and showing(under(versions, own_hosts), address, moment)?.page == page
      }
    }
  }

  live = site_at(versions, now)
  proof same_one_shows(versions, it => it.page_under(own_hosts))
  proof same_one_shows(versions, it => page_to_check(it, live, own_hosts))
  versions.map(it => Version { ..it, page: page_to_check(it, live, own_hosts) })
}

fn page_to_check(version: Version, live: Site, own_hosts: [Text]) -> Frozen<Page>? {
  is_replaced = live.get(version.address) is some(shown) and shown.at > version.at
  if is_replaced { version.page } else { version.page_under(own_hosts) }
}

// Which version shows doesn't depend on their pages.
proof fn same_one_shows(versions: [Version], page_of: fn(Version) -> Frozen<Page>?) {
  claim every address: Text {
    every moment: Moment {
      identical(
        showing(versions.map(it => Version { ..it, page: page_of(it) }), address, moment),
        showing(versions, address, moment).map(it => Version { ..it, page: page_of(it) }),
      )
    }
  }

  if versions.size > 0 { same_one_shows(versions[..versions.size - 1], page_of) }
}

// `now` and each later moment at which the site changes, in order.
pub fn moments_from(versions: [Version], now: Moment) -> List<Moment> {
  claim result.has(now) and every moment in result { moment >= now }
  claim every version in versions {
    if version.at > now { result.has(version.at) }
  }

  var moments: List<Moment> = [now]
  for version in versions {
    if version.at > now and not moments.has(version.at) { moments.push(version.at) }
  }

  moments.sorted()
}

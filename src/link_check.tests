import ./timeline { hour, removed, written }

test "a link to a page that comes later is broken until then" {
  versions = [written(1, "/a", "[b](/b)"), written(2, "/b")]
  expect broken_from(versions, hour(0)) == [BrokenLink { at: hour(1), from: "/a", to: "/b" }]
  expect broken_from(versions, hour(2)).is_empty()
}

test "a removal breaks a link from a page that it doesn't touch, however far off it is" {
  versions = [written(1, "/a", "[b](/b)"), written(1, "/b"), removed(9_000_000, "/b")]
  expect broken_from(versions, hour(2))
    == [BrokenLink { at: hour(9_000_000), from: "/a", to: "/b" }]
}

test "pages that link to each other can come and go together" {
  versions = [
    written(1, "/a", "[b](/b)"), written(1, "/b", "[a](/a)"), removed(2, "/a"), removed(2, "/b"),
  ]
  expect broken_from(versions, hour(0)).is_empty()
}

type Hour = Int where 0 <= it <= 5
type PageNumber = Int where 0 <= it <= 3

// A page with one link, or a removal if that's none.
data Step { at: Hour, page: PageNumber, link: PageNumber? }

test "it agrees with applying the changes hour by hour" (steps: List<Step>, now: Hour) {
  var links = Map<Int, Int>(), expected = Set<(Text, Text)>()
  for at in 0..=6 {
    for step in steps.filter(step => step.at == at) {
      if step.link is some(to) { links[step.page] = to } else { _ = links.swap_remove(step.page) }
    }

    for from, to in links {
      if at >= now and not links.has(to) { expected.add(("/{from}", "/{to}")) }
    }
  }

  versions = steps.map(step => match step.link {
    some(to) => written(step.at, "/{step.page}", "[x](/{to})")
    none => removed(step.at, "/{step.page}")
  })

  expect Set.of(broken_from(versions, hour(now)).map(link => (link.from, link.to))) == expected
}

import ./page { Content }

pub fn hour(number: Int) -> Moment { Moment.epoch() + 1h * number }

// Each hour's versions belong to a bundle that's named after it.
pub fn written(at: Int, address: Str, body: Str = "") -> Version {
  page = Frozen.of(Page(Content { title: "{address} at {at}", body }))
  Version { address, at: hour(at), bundle_id: "{at}", page }
}

pub fn removed(at: Int, address: Str) -> Version {
  Version { address, at: hour(at), bundle_id: "{at}", page: none }
}

fn titles(versions: [Version], moment: Moment) -> List<Text> {
  site_at(versions, moment)
    .values()
    .filter_map(it => it.page.map(p => Text(p.content.title)))
    .sorted()
}

test "a bundle's pages all appear at its time, and not a millisecond sooner" {
  versions = [
    written(1, "/a"), written(1, "/c"), written(2, "/a"), written(2, "/b"), removed(2, "/c"),
  ]
  expect titles(versions, hour(0)).is_empty()
  expect titles(versions, hour(2) - 1ms) == ["/a at 1", "/c at 1"]
  expect titles(versions, hour(each(2, 1_000_000))) == ["/a at 2", "/b at 2"]
}

test "the latest version wins, whatever order they were written in" {
  versions = [written(5, "/a"), written(1, "/a"), removed(3, "/a")]
  expect titles(versions, hour(2)) == ["/a at 1"]
  expect titles(versions, hour(4)).is_empty()
  expect titles(versions, hour(5)) == ["/a at 5"]
}

test "a change replaces the last version before it, though the site then has one at that moment" {
  versions = [written(5, "/a"), written(1, "/a"), removed(3, "/a"), written(4, "/b")]
  expect last_before(versions, "/a", hour(5)) == removed(3, "/a")
  expect site_at(versions, hour(5)).get("/a") == written(5, "/a")
  expect last_before(versions, "/a", hour(5) + 1ms) == written(5, "/a")
  expect last_before(versions, "/a", hour(1)) is none
}

test "the moments to come are listed once each, in order" {
  versions = [written(5, "/a"), written(1, "/a"), written(3, "/a"), written(5, "/b")]
  expect moments_from(versions, hour(2)) == [hour(2), hour(3), hour(5)]
  expect moments_from([], hour(2)) == [hour(2)]
}

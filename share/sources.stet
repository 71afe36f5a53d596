// The change in a waiting bundle that a page took words from. `name` is what that bundle was
// called then, to show if it's deleted.
pub data Source { bundle_id: Text, change_number: Int, name: Text }

pub fn Source.key(self) -> (Text, Int) { (@bundle_id, @change_number) }

// Whether `sources` has this change, under any name.
pub spec fn mention(sources: [Source], bundle_id: Text, change_number: Int) -> Bool {
  any it in sources {
    it.bundle_id == bundle_id and it.change_number == change_number
  }
}

// The changes in `sources` that `known` doesn't have, each once.
pub fn besides(sources: [Source], known: [Source]) -> List<Source> {
  claim result.size <= sources.size and every it in result { sources.has(it) }
  claim every it in sources {
    mention(known, it.bundle_id, it.change_number)
      or mention(result, it.bundle_id, it.change_number)
  }

  var found = List<Source>()
  for source in sources {
    if not source.is_among(known) and not source.is_among(found) { found.push(source) }
  }

  found
}

// An earlier release could save a change's source twice.
pub fn once_each(sources: [Source]) -> List<Source> { besides(sources, []) }

fn Source.is_among(self, others: [Source]) -> Bool {
  others.any(it => it.bundle_id == @bundle_id and it.change_number == @change_number)
}

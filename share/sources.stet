// The change in a waiting bundle that a page took words from. `name` is what that bundle was
// called then, to show if it's deleted. `address` is none if that change is to the same page.
pub data Source { bundle_id: Text, change_number: Int, name: Text, address: Text? = none }

// Two of a bundle's changes may share a number, as the sample's do. Keys are saved, so the address
// goes after the id, which has no slash.
pub fn Source.key(self) -> (Text, Int) { (@bundle_id + (@address else ""), @change_number) }

// Where that change is, if this is a source of the page at `page`.
pub fn Source.address_for(self, page: Text) -> Text { @address else page }

// The same change, as a source of the page at `to` and not of the one at `from`.
pub fn Source.for_copy(self, from: Text, to: Text) -> Source {
  claim identical(result, Source { ..self, address: result.address })
  claim result.address_for(to) == @address_for(from)

  address = @address_for(from)
  Source { ..self, address: if address == to { none } else { address } }
}

pub fn for_copy(sources: [Source], from: Text, to: Text) -> List<Source> {
  claim result.size == sources.size and every it in sources { result.has(it.for_copy(from, to)) }

  sources.map(it => it.for_copy(from, to))
}

// Whether `sources` has this change, under any name.
pub spec fn mention(sources: [Source], source: Source) -> Bool {
  any it in sources {
    it.bundle_id == source.bundle_id
      and it.change_number == source.change_number
      and it.address == source.address
  }
}

// The changes in `sources` that `known` doesn't have, each once.
pub fn besides(sources: [Source], known: [Source]) -> List<Source> {
  claim result.size <= sources.size and every it in result { sources.has(it) }
  claim every it in sources { mention(known, it) or mention(result, it) }

  var found = List<Source>()
  for source in sources {
    if not source.is_among(known) and not source.is_among(found) { found.push(source) }
  }

  found
}

// An earlier release could save a change's source twice.
pub fn once_each(sources: [Source]) -> List<Source> { besides(sources, []) }

fn Source.is_among(self, others: [Source]) -> Bool {
  others.any(
    it => it.bundle_id == @bundle_id
      and it.change_number == @change_number
      and it.address == @address
  )
}

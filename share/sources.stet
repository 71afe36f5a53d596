// The change in a waiting bundle that a page was started from. `name` is what that bundle was
// called then, to show if it's deleted.
pub data Source { bundle_id: Text, change_number: Int, name: Text }

// The changes in `sources` that `known` doesn't have, under any name.
pub fn besides(sources: [Source], known: [Source]) -> List<Source> {
  sources.filter(source => {
    not known.any(
      it => it.bundle_id == source.bundle_id and it.change_number == source.change_number
    )
  })
}

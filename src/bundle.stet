// A bundle is a set of changes to the site's pages that go live together.
import ./page { Page }
import ./timeline { Version }

// A form shows the message that follows each `where`.
pub type BundleName = Text
  where not it.is_blank() and it.char_count() <= 80, "Name the bundle, in up to 80 characters."

pub type Note = Text where it.char_count() <= 1_000, "Keep the note to 1,000 characters."

// `aiming_for` is the time that the writers have in mind. It doesn't release anything.
pub data Details { name: BundleName, note: Note = "", aiming_for: Moment? = none }

// A bundle stays `scheduled` once it has gone live, so no job has to run on time.
pub type Stage = draft | ready | scheduled(at: Moment)

// `page` is none if the bundle removes it.
pub data Change { page: Frozen<Page>? }

pub data Bundle {
  details: Details,
  author_id: Text,
  stage: Stage = :draft,
  changes: Map<Text, Change> = Map(),  // by address
}

pub fn Bundle.release_time(self) -> Moment? {
  if @stage is :scheduled(at) { at } else { none }
}

pub fn Bundle.is_released(self, now: Moment) -> Bool {
  // The rules and the code both call this, so only this claim would notice a mistake in it.
  claim result == (@stage is :scheduled(at) and at <= now)

  @release_time() is some(time) and time <= now
}

// The versions that this bundle would add to the site, if it went live at `at`.
pub fn Bundle.versions_if(self, id: Str, at: Moment) -> List<Version> {
  claim every version in result { version.at == at and version.bundle_id == id }
  claim every address, change in @changes {
    result.has(Version { address, at, bundle_id: id, page: change.page })
  }

  @changes.map((address, change) => Version { address, at, bundle_id: id, page: change.page })
}

// The versions that it does add, which is none until it's scheduled.
pub fn Bundle.versions(self, id: Str) -> List<Version> {
  claim if @stage is :scheduled(at) { result == @versions_if(id, at) } else { result.is_empty() }

  @versions_if(id, @release_time() else return [])
}

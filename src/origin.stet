// Where a writer's unsaved typing came from. The schedule may change while they type, so the editor
// keeps track of this, and sends it with each save.
import ../share/sources
import ../share/sources { Source }
import ./page { Content }

// The default is for typing that began from the page as it is now.
pub data Origin {
  sources: List<Source> = [],       // the waiting changes whose words the editor has had meanwhile
  start_has_changed: Bool = false,  // whether the page has had another starting version meanwhile
  earlier_start: Content? = none,   // what the typing was made from, if that isn't the present one
}

// The starting version to save the typing with. A new page goes on having none.
pub fn Origin.base(self, present_start: Content?) -> Content? {
  present = try present_start
  @earlier_start else present
}

// The sources whose words may have come from a version that the page doesn't start from, and then
// look just like the writer's own. `builds_on` has the sources of the page as it is now.
pub fn Origin.untraceable(self, builds_on: [Source]) -> List<Source> {
  if @start_has_changed { @sources } else { sources.besides(@sources, builds_on) }
}

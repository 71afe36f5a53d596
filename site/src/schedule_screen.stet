// The team's first screen.
import ./bundle_forms { NewBundleButton }
import ./layout { Studio }
import ../../src/bundles

view ScheduleScreen() at "/studio" in Studio {
  live bundles = await Server.bundles.list()

  <title>"Schedule"</title>
  <main class="flow">
    <header><h1>"Schedule"</h1><NewBundleButton/></header>
    <ul class="list">
      for bundle in @bundles { <li>{bundle.details.name}</li> }
    </ul>
  </main>
}

// A table of every bundle, including those that have gone live.
import fields
import extra/data_table { DataTable, FilterOption, column }
import ../../src/bundle { Status }
import ../../src/bundles
import ./bundle_forms { NewBundleButton }
import ./labels { StatusBadge, status_label, when }
import ./layout { Studio }

data BundleRow { id: Text, name: Text, status: Status, time: Moment?, author: Text, changes: Int }

BundleRow is fields.Fields

view BundlesScreen() at "/studio/bundles" in Studio {
  live all = await Server.bundles.list()
  live rows = @all.reversed().map(bundle => BundleRow {
    id: bundle.id,
    name: bundle.details.name,
    status: bundle.status,
    time: bundle.release_time,
    author: bundle.author,
    changes: bundle.changes.size,
  })

  live statuses = Status.all.map(it => FilterOption { value: it.name, label: status_label(it) })
  live columns = [
    column("name", "Name"),
    column("status", "Status", filter: true, options: @statuses),
    column("time", "Release time"),
    column("author", "Started by"),
    column("changes", "Changes", numeric: true),
  ]

  live table = data_table.table(@rows, row => row.id, @columns)

  <title>"Bundles"</title>
  <main class="flow">
    <header>
      <hgroup><h1>"Bundles"</h1><p>"Each is a set of changes that go live together."</p></hgroup>
      <NewBundleButton/>
    </header>
    <DataTable table={@table} label="Bundles" empty="There are no bundles to show.">
      view cell(row, field) {
        match field {
          "name" => <a class="row-link" href="/studio/bundles/{row.id}">{row.name}</a>
          "status" => <StatusBadge status={row.status}/>
          "time" => "{row.time.map(when) else ""}"
          else => "{@table.cell_text(row, field)}"
        }
      }
    </DataTable>
  </main>
}

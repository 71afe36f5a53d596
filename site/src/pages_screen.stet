// A table of the site's pages.
import fields
import locale
import extra/data_table { DataTable, column }
import ../../src/inventory
import ../../src/inventory { PlannedChange }
import ./labels { BundleLink, KindIcon }
import ./layout { Studio }
import ./preview_screen { preview_path }

data PageRow { address: Text, title: Text, is_live: Bool, linked_from: Text }

PageRow is fields.Fields

view PagesScreen() at "/studio/pages" in Studio {
  live entries = await Server.inventory.list()
  live plans = Map.of(@entries, entry => (entry.address, entry.plans))
  live rows = @entries.map(entry => PageRow {
    address: entry.address,
    title: entry.title,
    is_live: entry.is_live,
    linked_from: entry.linked_from.sorted().join(", "),
  })

  live columns = [
    column("address", "Address"),
    column("title", "Title"),
    column("is_live", "Status"),
    column("linked_from", "Linked from"),
    column("plans", "Planned", sortable: false, has_data: false),
  ]

  live table = data_table.table(@rows, row => row.address, @columns, default_sort: "address")

  <title>"Pages"</title>
  <main class="flow">
    <header>
      <hgroup>
        <h1>"Pages"</h1><p>"What's live now, and what's planned for each address."</p>
      </hgroup>
    </header>
    <DataTable table={@table} label="Pages" empty="There are no pages to show.">
      view cell(row, field) {
        match field {
          "address" if row.is_live => <a href={Href.on_this_site(preview_path(row.address))}>
            {row.address}
          </a>
          "is_live" => <span class="badge" class.success={row.is_live}>
            if row.is_live { "Live" } else { "Not live" }
          </span>
          "plans" => <Plans plans={@plans.get(row.address) else []}/>
          else => "{@table.cell_text(row, field)}"
        }
      }
    </DataTable>
  </main>
}

view Plans(plans: [PlannedChange]) {
  <div class="plans">
    for plan in plans key plan.bundle.id {
      <div>
        <KindIcon kind={plan.kind}/>
        <BundleLink bundle={plan.bundle}/>
        <small class="muted">
          if plan.at is some(at) { "{locale.moment_date(at)}" } else { "not scheduled" }
        </small>
      </div>
    }
  </div>
}

// Ties that an earlier release saved, which have no trails and weren't passed on.
import ../share/sources
import ./bundle { Bundle, Details, Hold, Stage }
import ./carrying { Plan }
import ./page { Body, Page }
import ./timeline { hour }
import ./trails

fn Schedule.add_old(edit self, name: Text, stage: Stage, from: Str?, body: Body) {
  var added = Bundle { details: Details { name }, author_id: "ann", stage }
  start = from.map(id => copy @change(id, "/"))
  builds_on: List<Source> = if from is some(id) and id != "Home" {
    [@source(id, @change(id, "/"))]
  } else {
    []
  }

  added.set_page("/", Page(Content { title: "Home", body }), start?.page?.content, builds_on)
  added.record(:started, "ann", hour(0))
  @bundles[name] = added
}

fn sale_then_hours() -> Schedule {
  var old_data = Schedule { bundles: Map(), own_hosts: [], now: hour(1) }
  old_data.add_old("Home", :scheduled(hour(0)), none, "Welcome\nOpen 9")
  old_data.add_old("Sale", :scheduled(hour(5)), "Home", "Welcome\nHalf price\nOpen 9")
  old_data.add_old("Hours", :scheduled(hour(8)), "Sale", "Welcome\nHalf price\nOpen 8")
  old_data
}

fn trails_without_sale(schedule: Schedule) -> List<Trail> {
  plan = Plan(schedule, :cancel(["Sale"]))
  change = plan.applied_to(schedule).change("Hours", "/")
  expect change.page?.content.body == "Welcome\nOpen 8"
    and change.builds_on.size == change.trails.size
  change.trails.values()
}

test "an old tie ends if the page still starts from the other's version" {
  expect trails_without_sale(sale_then_hours()).is_empty()
}

test "an old tie stays if the sale has been edited, or the page checked, or a third builds on it" {
  var schedule = sale_then_hours()
  match each(0..4) {
    0 => schedule.bundles["Sale"].changes["/"].page = Frozen.of(Page(Content { title: "Sale" }))
    1 => schedule.bundles["Hours"].record(:checked("/"), "ann", hour(0))
    2 => schedule.add_old("Phone", :draft, "Hours", "Welcome\nHalf price, call us\nOpen 8")
    else => schedule.add_old("Phone", :scheduled(hour(12)), "Hours", "Half price\nWelcome\nOpen 8")
  }

  expect trails_without_sale(schedule) == [Trail.lost(Hold.unrecorded)]
}

test "an old tie also stays if a copy has the sale's line, and no record of whose that is" {
  var schedule = sale_then_hours()
  schedule.add_old("Phone", :draft, "Hours", "Welcome\nHalf price\nOpen 8\nCall us")

  // Phone copies its own page, which only names Hours, and then discards that.
  edit phone = schedule.bundles["Phone"]
  original = phone.changes.swap_remove("/") else panic("it was just added")
  phone.set_page(
    "/copy",
    original.page?.value,
    base: none,
    builds_on: sources.for_copy(original.builds_on, "/", "/copy"),
    trails: trails.of_copy(original.builds_on, original.trails, "/", "/copy"),
  )

  expect trails_without_sale(schedule) == [Trail.lost(Hold.unrecorded)]
}

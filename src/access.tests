import server/access_test { Customer }
import server/scenarios { TestClient, anonymous }
import server/two_worlds
import ./account { joined, signed_in }
import ./main { play }
import ./page { Content }
import ./people { invited }
import ./team
import ./preview
import ./releases
import ./sample
import ./updates
import ./website
import ./changes

// The team shares its bundles, so this is about accounts and roles. It finds each export by itself.
test "each route keeps users apart" with scenarios {
  set_time_limit(5m)
  access_test.run(play, set_up_users, [
    :shared("/_calls/account/join"),
    :shared("/_calls/reset/*"),
    :shared("/_calls/bundles/*"),
    :shared("/_calls/changes/*"),
    :shared("/_calls/editor/*"),
    :shared("/_calls/inventory/*"),
    :shared("/_calls/overview/*"),
    :shared("/_calls/preview/*"),
    :shared("/_calls/releases/*"),
    :shared("/_calls/review/*"),
    :shared("/_calls/sample/*"),
    :shared("/_calls/updates/*"),
    :shared("/_calls/website/*"),
  ])
}

// The test above lets a `:shared` route send anything. This one plays a scene twice, changing only
// a secret, and fails if any route then sends an outsider something different.
test "only a publisher can tell what a member's email address is" with scenarios {
  set_time_limit(5m)
  two_worlds.run(play, worlds => {
    (admin, (bo, _)) = (signed_in("admin"), invited("bo"))
    _ = worlds.secretly_either(
      owner: admin,
      outsiders: [bo, anonymous()],
      () => admin.post_call(Server.people.invite("Ann", "ann@example.com", :writer)),
      () => admin.post_call(Server.people.invite("Ann", "amy@example.com", :writer)),
    )

    // The test can't find arguments for a writer's calls by itself.
    prepare_launch(bo, admin, "bo")
    expect bo.send(Server.sample.load()) fails e and e.kind is :forbidden
  })
}

test "a visitor can't tell that a bundle is about to go live" with scenarios {
  set_time_limit(5m)
  two_worlds.run(play, worlds => {
    pat = signed_in("admin")
    team.release(pat, team.draft(pat, "Welcome", "/"))
    id = team.draft(pat, "Merger", "/merger")
    team.edit_page(pat, id, "/merger", Content { title: "Merger", menu_label: "Merger" })
    team.edit_page(pat, id, "/", Content { title: "Big news", menu_label: "New name" })
    scheduling = Server.releases.schedule(team.seen(pat, id), [], team.march(2))
    _ = worlds.secretly(owner: pat, outsiders: [anonymous()], () => pat.post_call(scheduling))
    for address in ["/", "/merger"] { _ = anonymous().send(Server.website.read(address)) }
    expect anonymous().send(Server.updates.compare(id, "/", [])) fails e and e.kind is :signed_out
    _ = invited("bo")  // so that a visitor sets a password
  })
}

// List what a lower role may use after `except`, so that a route that's added later is refused too.
const only_for_admins = """
  /_calls/people/* except /_calls/people/list /_calls/people/invite /_calls/people/withdraw
  /_calls/people/set_disabled
  """

const only_for_the_team = """
  /_calls/bundles/* /_calls/changes/* /_calls/editor/* /_calls/inventory/* /_calls/overview/*
  /_calls/preview/* /_calls/releases/* /_calls/review/* /_calls/sample/* /_calls/account/my_name
  /_calls/updates/*
  """

const only_for_publishers = "/_calls/releases/* /_calls/sample/load except /_calls/releases/foresee"

// Makes each call that the tests can't find arguments for by themselves.
fn prepare_launch(writer: TestClient, publisher: TestClient, name: Str) {
  (shop, sale): (Text, Text) = ("/{name}", "/{name}/sale")
  team.release(publisher, team.draft(writer, "Shop", shop))
  launch = team.draft(writer, "Sale", sale, "[Shop]({shop})")
  team.schedule(publisher, launch, team.march(2))
  team.cancel(publisher, launch)
  team.schedule(publisher, launch, team.march(1))

  (typo, news) = (team.start_bundle(writer, "Typo"), team.start_bundle(writer, "News"))
  team.edit_page(writer, typo, shop, Content { title: "Our shop" })
  team.edit_page(writer, news, shop, Content { title: "Shop", body: "News" })
  _ = writer.send(Server.releases.foresee([news], :now, is_carrying: true))
  _ = writer.send(Server.preview.get(shop, team.march(2), [news]))
  team.release(publisher, typo)
  team.bring_up_to_date(writer, news, shop)
  team.carry_forward(publisher, typo)

  closing = team.draft(writer, "Closing", "/closed")
  team.copy_page(writer, closing, shop, "/old-shop")
  writer.send(Server.changes.remove_page(closing, shop))
  writer.send(Server.changes.discard(team.seen(writer, closing), shop))
}

// This is called for each of two users, on one server. If the test can't make an export work, it
// prints a line to add here, and a release waits for that.
fn set_up_users(name: Str) -> Customer {
  (user, signed_out, admin) = (joined(name), joined("old-{name}"), signed_in("admin"))
  expect signed_out.post("/_calls/sign_out", "").status() == 204
  ((clerk, _), (leaver, leaver_id)) =
    (invited("clerk-{name}", :publisher), invited("left-{name}", :publisher))
  prepare_launch(user, clerk, name)
  Customer {
    people: [copy user],
    staff: [copy admin, copy clerk],  // They may see every user's data.
    staff_only: ["/_calls/people/*"],
    refused: [
      (signed_out, only_for_the_team),
      (user, only_for_publishers),
      (clerk, only_for_admins),
    ],
    leavers: [(leaver, admin.new_call(Server.people.set_disabled(leaver_id, true)))],
  }
}

// A page that's started from a waiting bundle's version builds on that bundle.
import server/scenarios { TestClient }
import ./account { signed_in }
import ./main { play }
import ./team { march, wait_until }

with scenarios

// Sale cuts the price on March 5. Hours was started from that, and changes the hours on March 8.
fn sale_then_hours(pat: TestClient) -> (Text, Text) {
  team.release(pat, team.draft(pat, "Home", "/", "Beans $10\nOpen 9 to 5"))
  sale = team.draft(pat, "Sale", "/sale", "Half price")
  team.reword(pat, sale, "/", "$10", "$5")
  team.schedule(pat, sale, march(5))
  hours = team.start_bundle(pat, "Hours", aiming_for: march(8))
  team.reword(pat, hours, "/", "9 to 5", "8 to 6")
  team.schedule(pat, hours, march(8))
  (sale, hours)
}

test "a sale's price doesn't get out in a bundle that was started from it" {
  play(() => {
    pat = signed_in("admin")
    (sale, _) = sale_then_hours(pat)
    _ = team.cancel(pat, sale) fails _
    wait_until(march(5))
    price = team.visitors_read("/")[0]
    wait_until(march(8))
    expect team.visitors_read("/") == [price, "Open 8 to 6"]
  })
}

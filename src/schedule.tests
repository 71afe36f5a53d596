// A publisher makes random moves on the real server, while a plain model says which of them should
// be refused, and what visitors should see.
import server/scenarios { TestClient, anonymous, wait }
import ./account { signed_in }
import ./changes
import ./main { play }
import ./page { Content }
import ./team
import ./website

type Pick = Int where 0 <= it <= 2
type Hour = Int where 1 <= it <= 4

// Each bundle changes one page, and either links that to a page or removes it.
data Launch { page: Pick, link: Pick? }
type Step = schedule(Pick, Hour) | cancel(Pick) | pass_an_hour

// Pages 0 and 1 are live to begin with. Page 2 isn't, so it can't be removed, and links to itself.
fn Launch.target(self) -> Int? {
  if @link is some(to) { to } else if @page == 2 { 2 } else { none }
}

data Model { launches: List<Launch>, times: List<Int?> = [none, none, none], hour: Int = 0 }

// Each page's title, and the page that it links to.
fn Model.site(self, until: Int) -> Map<Int, (Text, Int)> {
  var pages = Map<Int, (Text, Int)>()
  for page in 0..2 { pages[page] = ("First", page) }
  for hour in 1..=until {
    for i, launch in @launches {
      if @times[i] != hour { continue }
      _ = pages.swap_remove(launch.page)
      if launch.target() is some(to) { pages[launch.page] = ("Launch {i}", to) }
    }
  }

  pages
}

fn Model.set_time(edit self, index: Int, time: Int?) -> Bool {
  if (@times[index] else 9) <= @hour or (time else 9) <= @hour { return false }
  if time is none and @times[index] is none { return false }

  var next = copy self
  next.times[index] = time
  for i, other in @launches {
    if i != index
        and time is not none
        and @times[i] == time
        and other.page == @launches[index].page {
      return false
    }
  }

  for hour in @hour..=4 {
    site = next.site(hour)
    if site.any((_, page) => not site.has(page.1)) { return false }
  }

  @times = next.times
  true
}

fn prepare(pat: TestClient, title: Str, launch: Launch) -> Text {
  (id, address): (Text, Text) = (team.start_bundle(pat, title), "/{launch.page}")
  if launch.page == 2 { team.add_page(pat, id, address, title) }
  match launch.target() {
    some(to) => team.edit_page(pat, id, address, Content { title, body: "[x](/{to})" })
    none => pat.send(Server.changes.remove_page(id, address))
  }

  id
}

test "the server refuses and shows just what the model does" (
  drawn: (Launch, Launch, Launch),
  steps: List<Step>,
) with scenarios {
  set_time_limit(5m)
  play(() => {
    (pat, start) = (signed_in("admin"), Clock.now())
    for address in ["/0", "/1"] { team.release(pat, team.draft(pat, "First", address)) }
    var model = Model { launches: [drawn.0, drawn.1, drawn.2] }, ids = List<Text>()
    for i, launch in model.launches { ids.push(prepare(pat, "Launch {i}", launch)) }

    for step in steps {
      match step {
        :schedule(i, hour) => {
          expect (team.schedule(pat, ids[i], start + 1h * hour) fails _) != model.set_time(i, hour)
        }
        :cancel(i) => {
          expect (team.cancel(pat, ids[i]) fails _) != model.set_time(i, none)
        }
        :pass_an_hour => {
          wait(1h)
          model.hour += 1
          for page in 0..3 {
            shown = anonymous().send(Server.website.read("/{page}")).article?.title
            expect shown == model.site(model.hour).get(page)?.0
          }
        }
      }
    }
  })
}

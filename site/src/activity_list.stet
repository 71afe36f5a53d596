// Who has done what to a bundle.
import locale
import widgets/relative_time { RelativeTime }
import ../../src/bundle { Happening }
import ../../src/review { Activity }
import ./labels { when }

const short_length = 6

pub view ActivityList(activity: [Activity]) {
  var shows_all = false

  <section class="stack activity" aria-label="Activity">
    <h2>"Activity"</h2>
    <ol>
      for i, event in activity key i {
        if i >= short_length and not @shows_all { continue }
        <li>
          <p><strong>{event.who}</strong>" {describe(event.happening)}"</p>
          <RelativeTime class="muted" at={event.at} is_past={true}/>
        </li>
      }
    </ol>
    if activity.size > short_length and not @shows_all {
      <button class="link" on.click={@shows_all = true}>"Show all {activity.size}"</button>
    }
  </section>
}

fn describe(happening: Happening) -> Text {
  match happening {
    :started => "started the bundle"
    :described => "changed its details"
    :wrote(address) => "worked on {address}"
    :copied(from, to) => "copied {from} to {to}"
    :removed(address) => "marked {address} for removal"
    :discarded(address) => "discarded the change to {address}"
    :checked(address) => "checked what the change to {address} replaces"
    :marked_ready => "marked it ready"
    :took_back => "took it back to draft"
    :scheduled(at) => "scheduled it for {when(at)}"
    :released => "released it"
    :canceled => "canceled its release"
    :brought_up_to_date(address) => "brought {address} up to date"
    :carried_into(addresses) => "carried changes forward into {locale.list(addresses)}"
  }
}

// Says which waiting bundle a page builds on, and what that asks of the schedule.
import icons { Icon }
import ../../src/ties { Tie }
import ./forecast_view { BundleLink }
import ./labels { when }

// Goes beside the page itself.
pub view TieNotes(ties: [Tie]) {
  for i, tie in ties key i {
    <p class="tie" class.danger={tie.standing is :discarded | :deleted}>
      <Icon name={icons.layers}/>
      <span>"This page builds on "<EarlierBundle tie={tie}/>". {advice(tie)}"</span>
    </p>
  }
}

pub view DependentList(ties: [Tie]) {
  if not ties.is_empty() {
    <section class="stack dependents" aria-label="Pages that build on it">
      <h2>"Pages that build on it"</h2>
      <ul class="list">
        for i, tie in ties key i {
          <li><span><strong>{tie.address}</strong>" in "<BundleLink bundle={tie.later}/></span></li>
        }
      </ul>
    </section>
  }
}

pub view BrokenTieItem(tie: Tie) {
  <li>
    <p>
      <strong>{tie.address}</strong>" in "<BundleLink bundle={tie.later}/>" builds on "
      <EarlierBundle tie={tie}/>
    </p>
    <small>{advice(tie)}</small>
  </li>
}

view EarlierBundle(tie: Tie) {
  if tie.standing is :deleted { "{tie.earlier.name}" } else { <BundleLink bundle={tie.earlier}/> }
}

fn advice(tie: Tie) -> Text {
  name = tie.earlier.name
  way_out = "To schedule {tie.later.name}, first discard its change to {tie.address}."
  match tie.standing {
    :scheduled(at) => "{name} has to go live first, and its time is {when(at)}."
    :unscheduled => "{name} has to be on the schedule, and go live first."
    :discarded => "That change has been discarded from {name}. {way_out}"
    :deleted => "{name} has been deleted. {way_out}"
  }
}

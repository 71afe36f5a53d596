// Says which waiting bundle a page builds on, and what that asks of the schedule.
import icons { Icon }
import ../../src/bundle { Hold }
import ../../src/ties { Tie }
import ./labels { BundleLink, when }

// Goes beside the page itself.
pub view TieNotes(ties: [Tie]) {
  for i, tie in ties key i {
    <p class="tie" class.danger={tie.standing is :discarded | :deleted}>
      <Icon name={icons.layers}/>
      <span>"This page builds on "<EarlierBundle tie={tie}/>". {advice(tie)}"</span>
    </p>
  }
}

pub view DependentList(ties: [Tie]) {
  if not ties.is_empty() {
    <section class="stack dependents" aria-label="Pages that build on it">
      <h2>"Pages that build on it"</h2>
      <ul class="list">
        for i, tie in ties key i {
          <li><span><strong>{tie.address}</strong>" in "<BundleLink bundle={tie.later}/></span></li>
        }
      </ul>
    </section>
  }
}

pub view BrokenTieItem(tie: Tie) {
  <li>
    <p>
      <strong>{tie.address}</strong>" in "<BundleLink bundle={tie.later}/>" builds on "
      <EarlierBundle tie={tie}/>
    </p>
    <small>{advice(tie)}</small>
  </li>
}

view EarlierBundle(tie: Tie) {
  if tie.standing is :deleted { "{tie.earlier.name}" } else { <BundleLink bundle={tie.earlier}/> }
}

fn advice(tie: Tie) -> Text {
  name = tie.earlier.name
  unless = if tie.hold is none {
    ", unless bringing it up to date takes those words out"
  } else {
    ""
  }

  way_out = "To schedule {tie.later.name}, first discard its change to {tie.address}{unless}."
  needed: Text = match tie.standing {
    :scheduled(at) => "{name} has to go live first, and its time is {when(at)}."
    :unscheduled => "{name} has to be on the schedule, and go live first."
    :discarded => "That change has been discarded from {name}. {way_out}"
    :deleted => "{name} has been deleted. {way_out}"
  }

  "{needed} Combining can't end this tie, since {reason(tie.hold else return needed, name)}."
}

fn reason(hold: Hold, name: Str) -> Text {
  match hold {
    :unrecorded => "it's from before Slated kept track of which lines are whose"
    :typed_meanwhile => "its starting version changed while someone typed, so there's no telling which words are from {name}"
    :line_stayed => "a line that came from {name} stayed in when the rest was taken out"
    :conflict_settled => "a conflict over a line from {name} was settled by keeping or typing"
    :maybe_reworded => "there's no telling whether another line is a reworded one from {name}"
    :copied => "the page began as a copy, and is never combined with its original"
  }
}

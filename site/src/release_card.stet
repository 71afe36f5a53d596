// When a bundle goes live, and the buttons that move it toward that.
import calls
import widgets/relative_time { RelativeTime }
import widgets/toasts
import ../../src/bundles
import ../../src/releases
import ../../src/review { Review }
import ./carry_views { CarryDialog }
import ./labels { when }
import ./release_dialog { Decision, Intent, ReleaseDialog }

pub view ReleaseCard(bundle: Review) {
  live summary = bundle.summary
  live decision = calls.deciding_on(@summary.revision)
  var intent: Intent? = none
  var is_carry_dialog_open = false

  fn carry_out(chosen: Decision) {
    match chosen.timing {
      :at(moment) =>
        await Server.releases.schedule(@decision.seen, chosen.others, moment, carry: chosen.carry)
      :now => await Server.releases.release_now(@decision.seen, chosen.others, carry: chosen.carry)
      :canceled => await Server.releases.cancel(@decision.seen, chosen.others, carry: chosen.carry)
    }

    @intent = none
    toasts.show(
      if chosen.timing is :now { "It's live." } else { "The schedule has been updated." },
      kind: :success,
    )
  }

  <section class="card stack release" aria-label="Release">
    <hgroup>
      match @summary.status {
        :draft => <h2>"Not scheduled"</h2>
        :ready => <h2>"Waiting for a publisher"</h2>
        :scheduled => <h2>"Goes live"</h2>
        :released => <h2>"Went live"</h2>
      }
      if @summary.release_time is some(at) {
        <p class="release-time">{when(at)}</p>
        <RelativeTime class="muted" at={at}/>
      } else if @summary.details.aiming_for is some(at) {
        <p>"Aiming for {when(at)}"</p>
      }
    </hgroup>
    if bundle.allowed.has(:schedule) {
      is_scheduled = @summary.status is :scheduled
      <div class="row">
        <button class="primary" on.click={@intent = :schedule}>
          if is_scheduled { "Move…" } else { "Schedule…" }
        </button>
        <button on.click={@intent = :release}>"Release now…"</button>
      </div>
      if is_scheduled {
        <button on.click={@intent = :cancel}>"Cancel release…"</button>
      }
    } else if @summary.status is :scheduled {
      <p class="muted">"Only a publisher can change it while it's scheduled."</p>
    }
    if bundle.allowed.has(:carry) {
      <button on.click={@is_carry_dialog_open = true}>"Carry changes forward…"</button>
    }
    if bundle.allowed.has(:hand_over) {
      is_draft = @summary.status is :draft
      <button
        class.primary={is_draft and not bundle.allowed.has(:schedule)}
        on.click={await Server.bundles.set_ready(@decision.seen, is_draft)}
      >
        if is_draft { "Mark as ready" } else { "Take back to draft" }
      </button>
    }
  </section>
  if @is_carry_dialog_open {
    <CarryDialog bundle={@summary} on.close={@is_carry_dialog_open = false}/>
  }
  if @intent is some(intent) {
    <ReleaseDialog
      key={@summary.id}
      bundle={@summary}
      intent={intent}
      on.decide={await carry_out(value)}
      on.close={@intent = none}
    />
  }
}

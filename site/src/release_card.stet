// When a bundle goes live, and the buttons that move it toward that.
import calls
import widgets/relative_time { RelativeTime }
import ../../src/bundles
import ../../src/review { Review }
import ./labels { when }

pub view ReleaseCard(bundle: Review) {
  live summary = bundle.summary
  live decision = calls.deciding_on(@summary.revision)

  <section class="card stack release" aria-label="Release">
    <hgroup>
      match @summary.status {
        :draft => <h2>"Not scheduled"</h2>
        :ready => <h2>"Waiting for a publisher"</h2>
        :scheduled => <h2>"Goes live"</h2>
        :released => <h2>"Went live"</h2>
      }
      if @summary.release_time is some(at) {
        <p class="release-time">{when(at)}</p>
        <RelativeTime class="muted" at={at}/>
      } else if @summary.details.aiming_for is some(at) {
        <p>"Aiming for {when(at)}"</p>
      }
    </hgroup>
    if bundle.allowed.has(:hand_over) {
      is_draft = @summary.status is :draft
      <button
        class.primary={is_draft and not bundle.allowed.has(:schedule)}
        on.click={await Server.bundles.set_ready(@decision.seen, is_draft)}
      >
        if is_draft { "Mark as ready" } else { "Take back to draft" }
      </button>
    }
  </section>
}

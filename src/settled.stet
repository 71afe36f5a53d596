// A move is judged by the time at which it began, but queries don't see it until it's on the disk.
// So when a release's time comes, a move that cancels or edits it may still be on its way there.
// The release is *settled* once all such moves have ended, and visitors wait for that.
import error
import logging
import tasks
import server/rules
import server/saved_state
import ./access
import ./state { database, State }

// The saved state, with the releases up to `now` as they'll stay.
pub fn state_at(now: Moment) -> Frozen<State> {
  claim if succeeds {
    any saved_state.Database<State>.state(_) returned saved { identical(saved, result) }
  }

  // Nobody is turned away, unless their request is canceled or times out while they wait.
  claim if fails { Settled.ask called and last is_request_over returned true }

  // In the other order, the state could be from before that release was settled.
  settled = Settled.latest()
  db = database.state()

  latest = access.released_versions(db, now).map(version => version.at).max() else return db
  if latest == settled { return db }

  Settled.ask(latest)
  while not Settled.news().wait_until(() => not Settled.asked().has(latest)) {
    if is_request_over() { fail error.new(503, "the site is being updated") }
  }

  database.state()
}

// A claim can't name a function in `tasks`, so it names this one, which must do nothing more.
fn is_request_over() -> Bool { tasks.is_canceled() }

// Settles the releases that visitors ask for, until the server stops. A query can't do that itself.
pub fn keep_up() {
  while Settled.news().wait_until(() => not Settled.asked().is_empty()) {
    at = Settled.asked()[0]

    // Changes take turns, so an empty one ends after all that began before it. If the store can't
    // save anything, no move is left to wait for, and the site should stay up.
    database.change(rules.no_caller(), (_, _) => {}) catch e {
      if tasks.is_canceled() { return }
      logging.warn("a release went live while the store couldn't save: {e}")
    }

    Settled.settle(at)
  }
}

pub locked port Settled = Progress { latest, asked, news, ask, settle }

// Each release is known by its time.
pub type Progress { last_settled: Moment? = none, waiting: List<Moment> = [], key: tasks.Notify }

pub fn Progress.new() -> Progress { Progress { key: tasks.Notify.new() } }

fn Progress.latest(self) -> Moment? { @last_settled }
fn Progress.asked(self) -> List<Moment> { @waiting }
fn Progress.news(self) -> tasks.Notify { @key }

fn Progress.ask(edit self, at: Moment) {
  if not @waiting.has(at) { @waiting.push(at) }
  @key.wake_all()
}

fn Progress.settle(edit self, at: Moment) {
  @waiting.retain(other => other != at)
  @last_settled = at
  @key.wake_all()
}

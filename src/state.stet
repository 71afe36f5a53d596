// What the server saves, and the rules that it follows. Rows are held in memory, and each change is
// synced to a log on disk before the reply is sent.
import server/members
import server/private_rows { Private }
import server/saved_state
import server/store
import ./bundle { Bundle }
import ./clashes
import ./forecast
import ./forecast { Problem }
import ./link_check
import ./roles { Role }
import ./schedule { Schedule }
import ./ties
import ./timeline { Version }

part meaning

// A form shows the message that follows each `where`.
pub type UserName = Text
  where not it.is_blank() and it.char_count() <= 100, "Enter a name of up to 100 characters."

pub type State {
  // By user id. Show these to others, and not email addresses.
  pub names: store.Table<Text, UserName> = store.Table(),

  // By user id, the id of whoever last invited them. Earlier releases didn't record that.
  pub inviters: store.Table<Text, Text> = store.Table(),

  // By id. A launch is a secret until its time, so only access.stet can look inside one.
  pub bundles: store.Table<Text, Private<Bundle>> = store.Table(),

  // The names that the site goes by. They're settings, which a start saves for the rules to read.
  pub own_hosts: List<Text> = [],
}

pub State is store.Tables

const owner = "team"

pub fn State.add(edit self, id: Str, take added: Bundle) {
  @bundles.insert(id, Private(owner, added))
}

pub fn State.save(edit self, id: Str, take saved: Bundle) {
  @bundles.put(id, Private(owner, saved))
}

// Only a new name can break a link, since dropping one leaves fewer to check.
fn State.lacks_any(self, hosts: [Text]) -> Bool { hosts.any(host => not @own_hosts.has(host)) }

// The links that stop the site from going by these names. They tell of waiting bundles, so only a
// start may ask, as main.stet claims.
pub fn State.problems_under(self, own_hosts: [Text], now: Moment) -> List<Problem> {
  if not @lacks_any(own_hosts) { return [] }
  forecast.all_problems(Schedule { bundles: all_bundles(self), own_hosts, now })
}

pub const database = saved_state.Database<State>.new()

// Users sign in with an email address that they've shown is theirs. Their session is in a cookie.
pub const store_options: saved_state.Options = saved_state.Options {
  members: members.Options {
    token_transport: :cookie,
    names: :confirmed_emails,
    // So that an admin who leaves can be removed by another. Any admin can then demote or disable
    // the rest, so say that in your README.
    top_role: Role.admin.rank(),
  },
}

pub State is saved_state.Stored {
  keeps_members = true
  keeps_jobs = true
  staff_role = Role.publisher.rank()  // The lowest rank for an export that takes `Staff`.

  // This runs after every change, whichever mutation, job or sign-up made it. If a rule is broken,
  // nothing is saved.
  fn rules(before: State, after: State, edit tx: saved_state.Tx) {
    State { names, inviters, bundles, own_hosts } = after
    is_publisher = tx.role >= Role.publisher.rank()

    only_own_name = names.all_changes(before.names, (member_id, _, _) => member_id == tx.user_id)
    tx.guard_rule("only a publisher can set someone else's name", only_own_name or is_publisher)

    are_vouched_for = inviters.all().to_list().all(((id, sender_id)) => {
      tx.members.get(id)?.invited != true
        or (tx.members.get(sender_id) is some(sender)
          and not sender.disabled
          and sender.role >= Role.publisher.rank())
    })

    tx.guard_rule("no invitation outlasts its sender's right to invite", are_vouched_for)

    past_is_fixed = bundles.all_old_rows(before.bundles, row => not inside(row).is_released(tx.now))
    kept_past = tx.keeps_rule("a bundle that has gone live never changes", past_is_fixed)
    proved require kept_past

    not_backdated = bundles.all_changes(before.bundles, (_, _, new_row) => {
      not (new_row is some(row) and inside(row).stage is :scheduled(at) and at < tx.now)
    })

    kept_not_backdated =
      tx.keeps_rule("nothing is scheduled for a time that has passed", not_backdated)
    proved require kept_not_backdated

    same_schedule = bundles.all_changes(before.bundles, (_, old_row, new_row) => {
      not is_scheduled(old_row) and not is_scheduled(new_row)
    })

    kept_schedule = tx.keeps_rule(
      "only a publisher changes what's on the schedule",
      same_schedule or is_publisher,
    )
    proved require kept_schedule

    deletes_own = bundles.all_changes(before.bundles, (_, old_row, new_row) => {
      new_row is not none or (old_row is some(row) and inside(row).author_id == tx.user_id)
    })

    kept_deletes_own =
      tx.keeps_rule("a writer can't delete someone else's bundle", deletes_own or is_publisher)
    proved require kept_deletes_own

    ties_stay = bundles.all_changes(before.bundles, (_, old_row, new_row) => {
      inside(new_row else return true).only_combining_ends_ties_of(inside(old_row else return true))
    })

    kept_ties = tx.keeps_rule("only discarding or combining a change ends its ties", ties_stay)
    proved require kept_ties

    counts_on = bundles.all_changes(before.bundles, (_, old_row, new_row) => {
      inside(new_row else return true).counts_on_from(inside(old_row else return true))
    })

    kept_count = tx.keeps_rule("each edit adds an event, and no number is used again", counts_on)
    proved require kept_count

    if same_schedule and not before.lacks_any(own_hosts) { return }
    verdict = judge(after, tx.now)
    tx.guard_rule("no link is broken, now or later", verdict.links_work)
    tx.guard_rule("two bundles never change the same page at the same moment", verdict.has_no_clash)
    tx.guard_rule("a page only goes live after what it builds on", verdict.ties_hold)
  }

  // A start runs this too, on the rows that an earlier release saved.
  fn invariants(before: State, after: State, edit checks: saved_state.Checks) {
    numbered = after.bundles.all_changes(before.bundles, (_, old_row, new_row) => {
      is_well_numbered(new_row) or not is_well_numbered(old_row)
    })

    kept_numbered =
      checks.keeps_rule("a change is numbered by one of its bundle's events", numbered)
    proved require kept_numbered
  }
}

data Verdict { links_work: Bool, has_no_clash: Bool, ties_hold: Bool }

fn judge(state: State, now: Moment) -> Verdict {
  claim state.is_sound(now) == (result.links_work and result.has_no_clash and result.ties_hold)

  versions = scheduled_versions(state)
  whole = Schedule { bundles: all_bundles(state), own_hosts: state.own_hosts, now }
  proof same_versions(state, whole)
  proof any_reading_will_do(state, whole)
  Verdict {
    links_work: link_check.broken_from(timeline.read_from(versions, state.own_hosts, now), now)
      .is_empty(),
    has_no_clash: clashes.find_from(versions, now).is_empty(),
    ties_hold: ties.broken_if(whole, :no_move).is_empty(),
  }
}

// Only the rules and a start may use this, as main.stet claims.
fn inside(row: Private<Bundle>) -> read Bundle {
  row.read(private_rows.read_as(row.owner)) else never
}

fn is_scheduled(found: Private<Bundle>?) -> Bool {
  found is some(row) and inside(row).stage is :scheduled(_)
}

fn is_well_numbered(found: Private<Bundle>?) -> Bool {
  inside(found else return true).is_well_numbered()
}

fn all_bundles(state: State) -> Map<Text, Bundle> {
  // The check of ties is given every bundle, and no other.
  claim state.has_just(result)

  var bundles = Map<Text, Bundle>()
  rows = state.bundles.all().to_list()
  for done, (id, row) in rows {
    invariant bundles.size == done
    invariant every i in 0..done {
      bundles.entry_list()[i].key == rows[i].0
        and identical(bundles.entry_list()[i].value, inside(rows[i].1))
    }

    bundles[id] = inside(row)
  }

  bundles
}

fn scheduled_versions(state: State) -> List<Version> {
  // The link check is given every bundle.
  claim identical(result, state.versions())

  var versions = List<Version>()
  for (id, row) in state.bundles.all().to_list() { versions.append(inside(row).versions(id)) }
  versions
}

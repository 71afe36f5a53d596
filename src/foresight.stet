// Proves that the publisher's dialog foretells what then happens. Nothing calls this code.
import calls { Seen }
import server/backend { Tx, User }
import ./access
import ./bundle { Revision }
import ./forecast
import ./move { Move }
import ./releases
import ./releases { Timing }
import ./schedule
import ./schedule { Schedule }
import ./state
import ./state { State }
import ./ties

// A move is only accepted if the dialog was clear, and it's then accepted if each bundle may be
// moved. This asks and then acts by the very exports that the page calls.
pub fn is_accepted_as_foreseen(
  user: User,
  edit db: State,
  edit tx: Tx,
  seen: Seen<Revision>,
  others: List<Revision>,
  timing: Timing,
  is_carrying: Bool,
) -> ProofOnly<Bool> fails nothing {
  claim result

  (before, now, all) = (copy db, tx.now, [seen.value] + others)
  ids = all.map(it => it.id)
  dialog = releases.foresee(user, db, now, ids, timing, is_carrying) catch _ {
    return proof_only(false)
  }

  carry = Seen.of(dialog.carry.map(it => it.stamp))
  is_accepted = carry_out(user, edit db, edit tx, seen, others, timing, carry)

  move = timing.move_of(ids, now)
  spec may_move = releases.may_move_all(before, user, now, all, timing)
  plan = releases.plan_for(before, user, now, move, is_carrying)
  (saved, is_now) = (access.schedule(before, user, now), access.schedule(db, user, now))
  was = if is_carrying { plan.applied_to(copy saved) } else { copy saved }

  // A refused call has made its edits to `db`, and it's the store that then drops them.
  prove if may_move or is_accepted { dialog.is_clear() == is_accepted } by {
    state.any_reading_will_do(db, is_now)
    prove if timing is :at(moment) { moment >= now }
    prove dialog.is_clear() == forecast.is_harmless(was, move)
    same_ids(before, db, saved, is_now)
    same_verdict(was, is_now, move)
  }

  proof_only(if is_accepted { dialog.is_clear() } else { not (may_move and dialog.is_clear()) })
}

// Returns whether the move was accepted.
fn carry_out(
  user: User,
  edit db: State,
  edit tx: Tx,
  seen: Seen<Revision>,
  others: List<Revision>,
  timing: Timing,
  carry: Seen<Text?>,
) -> Bool {
  {
    match timing {
      :at(moment) => releases.schedule(user, edit db, edit tx, seen, others, moment, carry)
      :now => releases.release_now(user, edit db, edit tx, seen, others, carry)
      :canceled => releases.cancel(user, edit db, edit tx, seen, others, carry)
    }
  } catch _ {
    return false
  }

  true
}

// The dialog supposes a move, and a mutation makes it and then looks. They see the same versions.
proof fn same_verdict(was: Schedule, is_now: Schedule, move: Move) {
  require was.bundles.keys() == is_now.bundles.keys(), was.now == is_now.now
  require is_now.is_moved(was, move), identical(was.own_hosts, is_now.own_hosts)
  claim forecast.is_harmless(was, move) == forecast.is_harmless(is_now, :no_move)

  ties.same_once_moved(was, is_now, move)
  (old_list, new_list) = (was.bundles.entry_list(), is_now.bundles.entry_list())

  flat_map_same(
    old_list,
    it => schedule.versions_of(it.key, it.value, move),
    new_list,
    it => schedule.versions_of(it.key, it.value, :no_move),
  )
}

// A move leaves the bundles in the same order.
proof fn same_ids(before: State, after: State, was: Schedule, is_now: Schedule) {
  require before.has_just(was.bundles), after.has_just(is_now.bundles)
  require every id: Text { (before.bundle(id) is none) == (after.bundle(id) is none) }
  claim was.bundles.keys() == is_now.bundles.keys()

  same_members_sorted(
    before.bundles.entries().map(it => it.0),
    after.bundles.entries().map(it => it.0),
    (one, other) => one < other,
  )
}

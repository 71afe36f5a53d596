// Brings one page up to date with the version that it would replace, and works out what it then
// builds on.
import ../share/sources { Source }
import ./bundle { Change, Trail }
import ./merge
import ./merge { Answer, Obstacle, Piece }
import ./page { Content, Page }
import ./schedule { Schedule }
import ./trails
import ./trails { Loan }
import ./wording
import ./wording { Rewrite, Tally }

// The version that a page would replace.
pub data Incoming { bundle_id: Text, change: Change }

// A page that's behind. `loans` is empty if the incoming version has gone live.
pub type Behind {
  pub readonly change: Change,
  pub readonly own: Frozen<Page>,
  pub readonly incoming: Frozen<Page>,
  pub readonly pieces: List<Piece>,
  ties: List<(Source, Trail)>,
  loans: List<Loan>,
  live: Content?,
  own_hosts: List<Text>,
}

// Returns none if the page isn't behind, or can't be combined. `live` is what visitors have before
// its bundle goes live.
pub fn behind(
  schedule: Schedule,
  id: Text,
  address: Text,
  change: Change,
  earlier: Incoming,
  live: Content?,
) -> Behind? {
  claim (result is not none)
    == (change.page is not none
      and change.base is some(start)
      and earlier.change.page is some(incoming)
      and incoming.content != start.value)
  claim if result is some(found) { identical(found.change, change) }

  (own, start, incoming) = (try change.page, try change.base, try earlier.change.page)
  if incoming.content == start.value { return none }

  loans: List<Loan> = if schedule.bundle(earlier.bundle_id).is_released(schedule.now) {
    []
  } else {
    trails.loans(schedule, earlier.bundle_id, address, earlier.change, live)
  }

  Behind {
    change,
    own,
    incoming,
    pieces: merge.pieces(start.value, own.content, incoming.content),
    ties: trails.waiting(schedule, id, address, change, live),
    loans: loans.filter(loan => loan.source.bundle_id != id),
    live,
    own_hosts: schedule.own_hosts,
  }
}

pub fn Behind.conflicts(self) -> List<Piece> { @pieces.filter(piece => piece.is_conflict()) }

// The change as it would be saved. `answers` settles the conflicts, in their order.
pub fn Behind.combined(self, answers: [Answer]) -> Change fails Obstacle {
  claim if succeeds {
    result.number == @change.number
      and result.base?.value == @incoming.content
      and (merge.combine(@pieces, answers) returns content and result.page?.content == content)
  }

  content = merge.combine(@pieces, answers)
  ties = @ties_after(@outcome(content, answers))
  Change {
    ..@change,
    page: if content == @own.content { @own } else { Frozen.of(Page(content, @own_hosts)) },
    base: Frozen.of(@incoming.content),
    builds_on: ties.map(it => it.0),
    trails: Map.of(ties, it => (it.0.key(), it.1)),
  }
}

// A conflict that a person settled by keeping or typing. `over` has its starting and own lines,
// `copied` the incoming ones if they typed, and `lines` what they left there.
data Settled { over: List<Text>, copied: List<Text>, lines: List<Text> }

// What decides the ties. `public` has the incoming lines that visitors can read already.
data Outcome {
  before: Tally,
  after: Tally,
  public: Tally,
  has_changed: Bool,
  settled: List<Settled>,
}

fn Behind.outcome(self, content: Content, answers: [Answer]) -> Outcome {
  var settled = List<Settled>()
  for i, piece in @conflicts() {
    if answers[i] is :take_incoming { continue }
    settled.push(Settled {
      over: wording.tidy(piece.start + piece.own),
      copied: if answers[i] is :typed(_) { wording.tidy(piece.incoming) } else { [] },
      lines: wording.tidy(piece.settled_by(answers[i])),
    })
  }

  live = wording.tally(@live)
  var public = wording.tally(@incoming.content)
  for line, edit times in public { times = min(times, wording.count(live, line)) }
  Outcome {
    before: wording.tally(@own.content),
    after: wording.tally(content),
    public,
    has_changed: content != @own.content,
    settled,
  }
}

fn Behind.ties_after(self, outcome: Outcome) -> List<(Source, Trail)> {
  rewrite = Rewrite(@change.base?.value, @own.content)
  kept = @ties.filter_map(((source, trail)) => {
    :lines(lines) = trail else return some((copy source, copy trail))
    loan = @loans.first_where(it => it.source.key() == source.key())
    some((copy source, try outcome.trail_after(lines, rewrite.follow(lines), loan)))
  })

  fresh = @loans.filter(loan => not @ties.any(it => it.0.key() == loan.source.key()))
  kept
    + fresh.filter(loan => outcome.takes(loan)).map(loan => (loan.source, outcome.trail(loan, [])))
}

// Returns none if the tie ends. `lines` were taken from its bundle, and `held` also has those that
// the writer made from them. `loan` is what the incoming version has from that bundle.
fn Outcome.trail_after(self, lines: [Text], held: [Text], loan: Loan?) -> Trail? {
  // A tie never ends while the page has such a line, unless visitors can read that already.
  claim if result is none {
    (every line in held { wording.count(@after, line) <= wording.count(@public, line) })
      and every conflict in @settled {
        every line in conflict.over { not held.has(line) }
      }
  }

  // A bundle that only removes lines lends none, but the page still has its change.
  if loan is some(lent) and (not lent.lines.is_empty() or lines.is_empty()) {
    return @trail(lent, held)
  }

  is_held = Set.of(held)
  if @settled.any(it => meet(it.over, is_held)) { return Trail.lost(:conflict_settled) }
  remaining = trails.beyond(held, @after, @public)
  if remaining.is_empty() { return none }
  Trail.lost(if meet(remaining, Set.of(lines)) { :line_stayed } else { :maybe_reworded })
}

// Whether the page gets anything from a bundle that it didn't build on.
fn Outcome.takes(self, loan: Loan) -> Bool {
  claim if any line in loan.lines { wording.count(@after, line) > wording.count(@before, line) } {
    result
  }

  if loan.lines.is_empty() { return @has_changed }
  is_lent = Set.of(loan.lines)
  not trails.beyond(loan.lines, @after, @before).is_empty()
    or @settled.any(it => meet(it.copied, is_lent))
}

// The lines to watch from now on, for a bundle that the incoming version has words from.
fn Outcome.trail(self, loan: Loan, held: [Text]) -> Trail {
  (is_held, is_lent) = (Set.of(held), Set.of(loan.lines))
  disputed = @settled.filter(it => meet(it.over, is_held) or meet(it.copied, is_lent))
  lines = loan.lines + trails.beyond(held, @after, @public) + disputed.flat_map(it => it.lines)
  :lines(Frozen.of(Set.of(lines).keys()))
}

fn meet(lines: [Text], others: Set<Text>) -> Bool { lines.any(line => others.has(line)) }

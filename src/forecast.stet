// Says what would go wrong if some bundles went live at a given time, or were canceled, and why.
import ../share/page_text
import ./carrying { Outline, Plan }
import ./clashes
import ./idle
import ./idle { IdleChange }
import ./link_check
import ./link_check { BrokenLink }
import ./move { Move }
import ./overwrites
import ./overwrites { Overwrite }
import ./schedule { Named, Schedule }
import ./ties
import ./ties { Tie }
import ./timeline
import ./timeline { Version }

// Why there's no page for a link to lead to.
pub type Cause =
  | removed_by(Named)
  | comes_later(bundle: Named, at: Moment)
  | not_scheduled(Named)
  | unwritten
  | no_address

// `since` is when the link first breaks, unless that's now. `source` is the bundle that wrote it.
pub data Problem { since: Moment?, from: Text, to: Text, source: Named, cause: Cause }

pub data Clash { address: Text, first: Named, second: Named }

pub data Forecast {
  problems: List<Problem>,
  clashes: List<Clash>,
  broken_ties: List<Tie>,
  overwrites: List<Overwrite>,
  idle: List<IdleChange>,
  carry: Outline? = none,  // if changes are carried forward, which the rest then allows for
}

// Whether that move would break no link and no tie, and bring no clash.
pub spec fn is_harmless(schedule: Schedule, move: Move) -> Bool {
  link_check.all_work(timeline.under(schedule.planned(move), schedule.own_hosts), schedule.now)
    and clashes.none_clash(schedule.planned(move), schedule.now)
    and ties.all_hold(schedule, move)
}

pub spec fn Forecast.is_clear(self) -> Bool {
  @problems.is_empty() and @clashes.is_empty() and @broken_ties.is_empty()
}

pub fn Forecast.new(schedule: Schedule, move: Move) -> Forecast {
  claim result.is_clear() == is_harmless(schedule, move) and result.carry is none

  versions = schedule.versions_if(move)
  as_read = timeline.read_from(versions, schedule.own_hosts, schedule.now)
  problems = explain(schedule, versions, link_check.broken_from(as_read, schedule.now))
  named_clashes = clashes.find_from(versions, schedule.now).map(clash => Clash {
    address: clash.address,
    first: schedule.named(clash.bundle_id),
    second: schedule.named(clash.other_bundle_id),
  })

  Forecast {
    problems,
    clashes: named_clashes,
    broken_ties: ties.broken_if(schedule, move),
    overwrites: overwrites.involving(schedule, versions, move.moved_ids()),
    idle: idle.among(schedule, versions, schedule.addresses(move.chosen_ids())),
  }
}

// The same, once `plan` has been carried out.
pub fn with_carry(schedule: Schedule, plan: Plan, move: Move) -> Forecast {
  claim result.is_clear() == is_harmless(plan.applied_to(schedule), move)
  claim result.carry?.stamp == plan.stamp()

  Forecast { ..Forecast(plan.applied_to(schedule), move), carry: plan.outline(schedule, move) }
}

// Each link that's broken now or later, once for each bundle that has it.
pub fn all_problems(schedule: Schedule) -> List<Problem> {
  versions = timeline.read_from(schedule.versions(), schedule.own_hosts, schedule.now)
  var found = Map<(Text, Text, Text), Problem>()
  for at in timeline.moments_from(versions, schedule.now) {
    for it in explain(schedule, versions, link_check.broken_at(versions, at)) {
      _ = found.get_or_insert((it.source.id, it.from, it.to), it)
    }
  }

  found.values()
}

// One draft can have thousands of broken links, so nothing is searched afresh for each of them.
pub fn explain(schedule: Schedule, versions: [Version], links: [BrokenLink]) -> List<Problem> {
  claim result.size == links.size

  var moment = (links.first() else return []).at
  var site = timeline.site_at(versions, moment), problems = List<Problem>()
  awaited = awaited_pages(schedule, versions)
  for link in links {
    if link.at != moment {
      moment = link.at
      site = timeline.site_at(versions, moment)
    }

    source = site.get(link.from) else panic("a broken link is on one of the site's pages")
    problems.push(Problem {
      since: if link.at > schedule.now { link.at } else { none },
      from: link.from,
      to: link.to,
      source: schedule.named(source.bundle_id),
      cause: match site.get(link.to) {
        some(removal) => :removed_by(schedule.named(removal.bundle_id))
        none if page_text.lacks_address(link.to) => :no_address
        none => awaited.get(link.to) else :unwritten
      },
    })
  }

  problems
}

// Why each page that someone has written isn't there before its first version.
fn awaited_pages(schedule: Schedule, versions: [Version]) -> Map<Text, Cause> {
  var causes = Map<Text, Cause>()
  for version in versions.filter(it => it.page is not none).sorted_by(it => it.at) {
    if causes.has(version.address) { continue }
    causes[version.address] = :comes_later(schedule.named(version.bundle_id), version.at)
  }

  for id, saved in schedule.bundles {
    for address, change in saved.changes {
      if change.page is none or causes.has(address) { continue }
      causes[address] = :not_scheduled(schedule.named(id))
    }
  }

  causes
}

// One sentence for a refusal, or none if all is well. It gives no times, since the server doesn't
// know the reader's zone.
pub fn Forecast.objection(self) -> Text? {
  claim (result is none) == @is_clear()

  if @clashes.first() is some(clash) {
    return "“{clash.first.name}” and “{clash.second.name}” would both change {clash.address} at the same moment."
  }

  if @broken_ties.first() is some(tie) { return tie.objection() }

  problem = try @problems.first()
  reason = match problem.cause {
    :removed_by(other) => "which “{other.name}” removes"
    :comes_later(other, _) => "which comes later, in “{other.name}”"
    :not_scheduled(other) => "which needs “{other.name}” on the schedule"
    :unwritten => "which nobody has written"
    :no_address => "which has no address. Give the page's address"
  }

  count = @problems.size.with_noun("link", "links")
  "That would break {count}. {problem.from} links to {page_text.shown(problem.to)}, {reason}."
}

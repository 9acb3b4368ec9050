// What the worker remembers from one round to the next, and how a round changes it.
import bytes { Bytes }
import ./crew { Report }
import ./heard { Heard }
import ./journal { Journal }
import ./notice { Answer, Entry, Notice }
import ./region { Evidence }

pub type State {
  pub readonly last_sequence: Int = 0,
  // A region stays here when it leaves the config, so a slip in that file forgets no outage.
  regions: Map<Text, Evidence> = Map(),
  // The crew reports that `regions` has taken in. They're saved together, so none counts twice.
  // Their numbers wouldn't do, since those start again if the reports file is lost.
  taken: Set<Report> = Set(),
  // What it takes to withdraw those reports. A region that has had none has no journal.
  journals: Map<Text, Journal> = Map(),
}

pub State is Bytes { is_saved = true }

pub fn State.new() -> State { State {} }

pub fn State.evidence(self, region: Str) -> Evidence { @regions.get(region) else Evidence.new() }

pub fn State.has_taken(self, report: Report) -> Bool { @taken.has(report) }

// Takes in the waiting reports for the regions that are listed, in order of their times.
pub fn State.take_in(
  edit self,
  reports: [Report],
  listed: Set<Text>,
  now: Moment,
  freshness: Duration,
) {
  claim @last_sequence == old @last_sequence

  // A report stops waiting when, and only when, it's given here for a region that's listed.
  claim every report: Report {
    @has_taken(report)
      == ((old self).has_taken(report) or reports.has(report) and listed.has(report.region))
  }

  // Each region takes in each of its own waiting reports once, and nothing else.
  claim every name: Text {
    @evidence(name) == after_reports(
      (old self).evidence(name),
      name,
      (old self).waiting(reports, listed),
      now,
      freshness,
    )
  }

  claim every name: Text {
    @evidence(name).is_as_fresh_as((old self).evidence(name), now, freshness)
  }

  waiting = @waiting(reports, listed)
  for index, report in waiting {
    invariant every name: Text {
      @evidence(name).is_as_fresh_as((old self).evidence(name), now, freshness)
    }

    invariant every other: Report {
      @has_taken(other) == ((old self).has_taken(other) or waiting[..index].has(other))
    }

    invariant every name: Text {
      @evidence(name)
        == after_reports((old self).evidence(name), name, waiting[..index], now, freshness)
    }

    @taken.add(report)
    @hear(report.region, Heard.from_crew(report, now, freshness))
  }
}

fn State.waiting(self, reports: [Report], listed: Set<Text>) -> List<Report> {
  claim every report: Report {
    result.has(report)
      == (reports.has(report) and listed.has(report.region) and not @has_taken(report))
  }

  claim is_permutation(
    result,
    reports.filter(report => listed.has(report.region) and not @has_taken(report)),
  )
  claim every i in 1..result.size { result[i - 1].seen.observed_at <= result[i].seen.observed_at }

  reports
    .filter(report => listed.has(report.region) and not @has_taken(report))
    .sorted_by(report => report.seen.observed_at)
}

// Takes back any of these reports that were taken in, in the round that closes at `now`.
pub fn State.withdraw(edit self, withdrawn: Set<Report>, now: Moment, freshness: Duration) {
  claim @last_sequence == old @last_sequence
  claim every report: Report {
    @has_taken(report) == ((old self).has_taken(report) and not withdrawn.has(report))
  }

  // A region that loses a report is held just when the reports that remain call for it.
  claim every name: Text {
    if (old self).has_taken_any(withdrawn, name) {
      @evidence(name).is_held() == calls_for_hold(@taken, name)
    }
  }

  claim every name: Text {
    is_fair_withdrawal((old self).evidence(name), @evidence(name), now, freshness)
  }

  // No other region changes, and none does for a report that was never taken in.
  claim every name: Text {
    if not (old self).has_taken_any(withdrawn, name) {
      @evidence(name) == (old self).evidence(name)
        and @journals.get(name) == (old @journals).get(name)
    }
  }

  changed = Set.of(withdrawn.intersection(@taken).map(report => report.region))
  if changed.is_empty() { return }

  @taken.remove_all(withdrawn)
  spec taken = @taken
  remaining = @taken.keys().group_by(report => report.region)
  for name in changed {
    invariant identical(@taken, taken)
    invariant every other: Text {
      if changed.has(other) and not _rest.has(other) {
        @evidence(other).is_held() == calls_for_hold(taken, other)
          and is_fair_withdrawal((old self).evidence(other), @evidence(other), now, freshness)
      } else {
        @evidence(other) == (old self).evidence(other)
          and @journals.get(other) == (old @journals).get(other)
      }
    }

    @rebuild(name, remaining.get(name) else [], now, freshness)
  }
}

// Works out a region's evidence again, with no crew reports but `remaining`.
fn State.rebuild(edit self, name: Text, remaining: [Report], now: Moment, freshness: Duration) {
  proved require every report: Report {
    remaining.has(report) == (@taken.has(report) and report.region == name)
  }

  claim @evidence(name).is_held() == calls_for_hold(@taken, name)
  claim is_fair_withdrawal((old self).evidence(name), @evidence(name), now, freshness)
  claim identical(@taken, old @taken) and @last_sequence == old @last_sequence
  claim every other: Text {
    if other != name {
      @evidence(other) == (old self).evidence(other)
        and @journals.get(other) == (old @journals).get(other)
    }
  }

  before = @evidence(name)
  edit journal = @journals.get_or_insert(name, Journal.new(before))
  journal.keep_only(remaining)
  was_in_service = before.status() == :in_service
  if not was_in_service { journal.drop_stale_service(now, freshness) }

  // A region that's in service stays so, even if it wouldn't have been without the report.
  rebuilt = journal.evidence()
  keeps_its_status = was_in_service and rebuilt.status() != :in_service and not rebuilt.is_held()
  @regions[name] = if keeps_its_status { before } else { rebuilt }
}

// Takes in a round's answers, which has one for each region, and returns the notice for them.
pub fn State.close_round(edit self, answers: [Answer], now: Moment, freshness: Duration) -> Notice {
  proved require has_distinct_regions(answers)

  // Each notice has a greater number than the one before, whatever the clock does.
  claim result.sequence == @last_sequence and @last_sequence > old @last_sequence

  // It's issued now, under the headline that its entries give.
  claim result.issued_at == now and result == Notice.of(@last_sequence, now, result.regions)

  // Every region is listed, with the status that its evidence gives.
  claim result.regions.size == answers.size
  claim every i, answer in answers {
    result.regions[i].name == answer.region
      and result.regions[i].status == @evidence(answer.region).status()
      and if answer.seen is none { not result.regions[i].confirmed }
  }

  // Whether it's confirmed, and its `as_of`, come from that same evidence, time and limit.
  claim every i, answer in answers {
    result.regions[i] == Entry.of(answer, @evidence(answer.region), now, freshness)
  }

  // A region that gave no answer keeps its last known status.
  claim every name: Text {
    if answers.all(answer => answer.region != name or answer.seen is none) {
      @evidence(name) == (old self).evidence(name)
    }
  }

  // A region that answered has that answer added to its evidence, and no other.
  claim every answer in answers {
    if answer.seen is some(seen) {
      @evidence(answer.region)
        == (old self).evidence(answer.region).after(seen, :feed, now, freshness)
    }
  }

  // No feed's answer clears a hold, or changes which reports are waiting.
  claim every i, answer in answers {
    if (old self).evidence(answer.region).is_held() {
      @evidence(answer.region).is_held() and result.regions[i].status == :outage
    }
  }

  claim identical(@taken, old @taken)
  claim every name: Text {
    @evidence(name).is_as_fresh_as((old self).evidence(name), now, freshness)
  }

  for index, answer in answers {
    invariant every i, other in answers {
      was = (old self).evidence(other.region)
      @evidence(other.region)
        == if i < index and other.seen is some(seen) {
          was.after(seen, :feed, now, freshness)
        } else {
          was
        }
    }

    seen = answer.seen else continue
    @hear(answer.region, Heard.from_feed(seen, now, freshness))
  }

  next = @last_sequence.checked_add(1) else panic("sequence numbers stay far below 2^63")

  // Following the clock lets a worker that has lost its state still outnumber its older notices.
  @last_sequence = max(next, now.ms())
  entries = answers.map(answer => Entry.of(answer, @evidence(answer.region), now, freshness))
  for entry in entries {
    if edit @journals.get(entry.name) is some(journal) { journal.close_round(entry.status) }
  }

  Notice.of(@last_sequence, now, entries)
}

fn State.hear(edit self, name: Str, heard: Heard) {
  before = @evidence(name)
  @regions[name] = heard.added_to(before)
  if @needs_journal(name, before, heard) {
    @journals.get_or_insert(name, Journal.new(before)).add(heard)
  }
}

// A journal is only for withdrawals, so a region needs none until it has had a crew report.
fn State.needs_journal(self, name: Str, before: Evidence, heard: Heard) -> Bool {
  heard.source() == :crew
    // A release that kept no journals may have taken one in, and that can still be withdrawn.
    or before.last_from_crew is not none
    // Even if every report has been withdrawn, a journal goes on. The next withdrawal rebuilds the
    // region from it, so it mustn't have missed an answer.
    or @journals.has(name)
}

// ## Terms for claims

spec fn State.has_taken_any(self, reports: Set<Report>, name: Text) -> Bool {
  any report: Report {
    reports.has(report) and @has_taken(report) and report.region == name
  }
}

// Only two recent confirmations put a region in service, and only a hold takes it out.
spec fn is_fair_withdrawal(
  before: Evidence,
  after: Evidence,
  now: Moment,
  freshness: Duration,
) -> Bool {
  opaque
  if before.status() == :in_service {
    after.status() == :in_service or after.is_held()
  } else {
    after.status() != :in_service or after.is_freshly_confirmed(now, freshness)
  }
}

// Whether a crew saw the region's power out, and no crew saw it on at a later time.
spec fn calls_for_hold(reports: Set<Report>, name: Text) -> Bool {
  opaque
  any out: Report {
    reports.has(out) and out.region == name and out.seen.power_out and every on: Report {
      if reports.has(on) and on.region == name and not on.seen.power_out {
        on.seen.observed_at <= out.seen.observed_at
      }
    }
  }
}

spec fn has_distinct_regions(answers: [Answer]) -> Bool {
  every i in 0..answers.size {
    every j in 0..i { answers[i].region != answers[j].region }
  }
}

spec fn after_reports(
  evidence: Evidence,
  name: Text,
  reports: [Report],
  now: Moment,
  freshness: Duration,
) -> Evidence {
  last = reports.last() else return evidence
  before = after_reports(evidence, name, reports[..reports.size - 1], now, freshness)
  if last.region == name { before.after(last.seen, :crew, now, freshness) } else { before }
}

// What a region has heard since its first crew report. Evidence keeps only the latest trouble, and
// no good service during a hold, so a report is taken back by hearing all the rest again.
import bytes { Bytes }
import ./crew { Report }
import ./heard { Heard }
import ./region { Evidence, Observation, Status }

// Only a feed whose dates go back and forth can need more answers than this between two reports.
const max_answers = 12

// Something that happened to a region. Hearing the rest again can't show what notices said of it.
pub type Step =
  | heard(Heard)
  // The last notice had it in service.
  | in_service
  // A withdrawal found its confirmations stale.
  | lapse(at: Moment, freshness: Duration)

pub Step is Bytes

fn Step.added_to(self, evidence: Evidence) -> Evidence {
  match self {
    :heard(heard) => heard.added_to(evidence)
    :in_service => evidence.with_trouble_over()
    :lapse(at, freshness) => evidence.without_stale_service(at, freshness)
  }
}

fn Step.crew_report(self) -> (Observation, Text)? {
  :heard(heard) = self else return none
  heard.crew_report()
}

pub type Journal {
  // This may include crew reports, from a release that kept no journal.
  start: Evidence,
  // What happened up to the last crew report or lapse, and the evidence that this leaves.
  past: List<Step> = [],
  after_past: Evidence,
  // The feed's answers since then. Only the few that matter are kept.
  answers: List<Heard> = [],
  // Whether the last notice had the region in service, with no crew report since.
  is_in_service: Bool,
}
  claim every answer in @answers { answer.source() == :feed }

pub Journal is Bytes {
  version = 2

  // What the notices said wasn't kept, so it's worked out from what each round heard. Nor were the
  // answers that `parts_good_service` finds.
  fn upgrade(take old: JournalV1) -> Journal {
    _ = old.after_past  // Adding the rest again gives this.
    var journal = Journal.new(old.start)
    for round in without_doubtful_service(old.past + old.answers).chunks_by(heard => heard.at) {
      for heard in round { journal.add(heard) }
      journal.close_round(journal.evidence().status())
    }

    journal
  }
}

type JournalV1 {
  start: Evidence,
  past: List<Heard> = [],
  after_past: Evidence,
  answers: List<Heard> = [],
}
  claim every answer in @answers { answer.source() == :feed }

pub JournalV1 is Bytes

pub fn Journal.new(start: Evidence) -> Journal {
  Journal { start, after_past: start, is_in_service: start.status() == :in_service }
}

pub fn Journal.evidence(self) -> Evidence { after_answers(@after_past, @answers) }

pub fn Journal.add(edit self, heard: Heard) {
  if heard.source() == :feed {
    @answers = needed_answers(@answers + [heard], @after_past)
    if @answers.size > max_answers {
      @answers = needed_answers(without_doubtful_service(@answers), @after_past)
    }

    return
  }

  if @is_in_service { @record(:in_service) }
  @is_in_service = false
  @record(:heard(heard))
}

// `shown` is the region's status in the round's notice.
pub fn Journal.close_round(edit self, shown: Status) { @is_in_service = shown == :in_service }

pub fn Journal.drop_stale_service(edit self, now: Moment, freshness: Duration) {
  claim @evidence() == (old self).evidence().without_stale_service(now, freshness)

  lapse = Step.lapse(now, freshness)
  if lapse.added_to(@evidence()) != @evidence() { @record(lapse) }
}

fn Journal.record(edit self, step: Step) {
  @after_past = step.added_to(@evidence())
  @past.extend(@answers.map(answer => Step.heard(answer)))
  @past.push(step)
  @answers.clear()
}

// Forgets every crew report but those in `remaining`.
pub fn Journal.keep_only(edit self, remaining: [Report]) {
  // The hold goes by those reports, and by no other.
  claim every report in remaining { @evidence().accounts_for(report.seen) }
  claim if @evidence().last_from_crew is some(last) {
    any report in remaining { report.seen == last }
  }

  kept = Set.of(remaining.map(report => (report.seen, report.by)))
  @past.retain(step => step.crew_report().map(report => kept.has(report)) else true)

  journaled = Set.of(@past.filter_map(step => step.crew_report()))
  older = remaining.filter(report => not journaled.has((report.seen, report.by)))
  @start = @start.with_only(older.map(report => report.seen))
  @after_past = replay(@start, @past)
}

// Drops each answer that the others make up for, both after `before` and with no crew report to
// outweigh them. So a journal grows with the reports, and not with the rounds.
fn needed_answers(take answers: List<Heard>, before: Evidence) -> List<Heard> {
  // A mistyped date hides the answers after it, unless it has been moved already.
  var starts: List<Evidence> = [before, Evidence.new()]
  starts.push_unique(after_answers(before, answers).with_only_move())

  outcomes = starts.map(start => (start, after_answers(start, answers)))
  for index in reverse 0..answers.size {
    if may_reach_back(answers, index) or parts_good_service(answers, index) { continue }

    others = answers[..index] + answers[index + 1..]
    if outcomes.all(((start, end)) => after_answers(start, others) == end) { answers = others }
  }

  answers
}

// Whether the answer may act on what came before a report, once that's withdrawn.
fn may_reach_back(answers: [Heard], index: Int) -> Bool {
  // The first two healthy observations may pair up with an earlier one.
  first = answers.first_where(answer => answer.was_confirmation())?.seen
  if index == answers.find_where(answer => answer.was_confirmation()) { return true }
  if index == answers.find_where(answer => answer.was_confirmation() and answer.seen != first) {
    return true
  }

  // Trouble may outdate a crew's, or show that earlier trouble or good service is too far ahead.
  index == answers.find_max_by(answer => (answer.seen.power_out, answer.seen.observed_at))
    or index == answers.find_max_by(
      answer => (answer.believable_trouble() is not none, answer.seen.observed_at)
    )
    or index == answers.find_where(answer => answer.seen.power_out and answer.was_recent())
    or index == answers.find_last_where(answer => answer.seen.power_out)
}

// Whether the answer is new trouble, which keeps the good service after it from pairing up with any
// before it. Without it, such a pair could outweigh the next trouble.
fn parts_good_service(answers: [Heard], index: Int) -> Bool {
  require 0 <= index < answers.size

  trouble = answers[index].believable_trouble() else return false
  if find_trouble(answers[..index], trouble) is not none { return false }

  rest = answers[index + 1..]
  next = find_trouble(rest, trouble) else return false
  has_service_after(rest[..next], rest[next].seen.observed_at)
}

fn find_trouble(answers: [Heard], since: Moment) -> Int? {
  answers.find_where(answer => answer.believable_trouble() is some(at) and at >= since)
}

fn has_service_after(answers: [Heard], at: Moment) -> Bool {
  answers.any(answer => answer.was_confirmation() and answer.seen.observed_at > at)
}

// Drops a feed's good service that's followed by older trouble. That errs towards an outage, and
// leaves no answer for `parts_good_service` to keep.
fn without_doubtful_service(history: [Heard]) -> List<Heard> {
  var kept = List<Heard>()
  for run in history.chunks_by(heard => heard.source() == :feed) {
    for index, heard in run {
      is_doubtful = heard.source() == :feed
        and not heard.seen.power_out
        and run[index..].any(
          later => later.seen.power_out and later.seen.observed_at < heard.seen.observed_at
        )
      if not is_doubtful { kept.push(heard) }
    }
  }

  kept
}

fn after_answers(start: Evidence, answers: [Heard]) -> Evidence {
  claim result.last_from_crew == start.last_from_crew

  var evidence = start
  for answer in answers {
    evidence = evidence.after(answer.seen, :feed, answer.at, answer.freshness)
  }

  evidence
}

fn replay(start: Evidence, history: [Step]) -> Evidence {
  claim if start.last_from_crew is some(last) { result.accounts_for(last) }
  claim every step in history {
    if step is :heard(heard) and heard.source() == :crew { result.accounts_for(heard.seen) }
  }

  claim result.last_from_crew == start.last_from_crew or any step in history {
    step is :heard(heard) and heard.source() == :crew and result.last_from_crew == heard.seen
  }

  var evidence = start
  for step in history { evidence = step.added_to(evidence) }
  evidence
}

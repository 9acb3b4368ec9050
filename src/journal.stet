// What a region has heard since its first crew report. Evidence keeps only the latest trouble, and
// no good service during a hold, so a report is taken back by hearing all the rest again.
import bytes { Bytes }
import ./crew { Report }
import ./region { Evidence, Observation }

// An observation, with the time and the limit that its round judged it by. Judging it by later ones
// could make a stale observation count, or a confirmation expire.
pub data Heard {
  seen: Observation,
  by: Text?,  // the crew's name, or none for the feed
  at: Moment,
  freshness: Duration,
}

pub Heard is Bytes

pub fn Heard.added_to(self, evidence: Evidence) -> Evidence {
  evidence.after(@seen, if @by is none { :feed } else { :crew }, @at, @freshness)
}

fn Heard.was_recent(self) -> Bool { region.is_recent(@seen.observed_at, @at, @freshness) }

fn Heard.was_confirmation(self) -> Bool { not @seen.power_out and @was_recent() }

pub type Journal {
  // This may include crew reports, from a release that kept no journal.
  start: Evidence,
  // What was heard up to the last crew report, and the evidence that this leaves.
  past: List<Heard> = [],
  after_past: Evidence,
  // The feed's answers since then. Only the few that matter are kept.
  answers: List<Heard> = [],
}
  claim every answer in @answers { answer.by is none }

pub Journal is Bytes

pub fn Journal.new(start: Evidence) -> Journal { Journal { start, after_past: start } }

pub fn Journal.evidence(self) -> Evidence { replay(@after_past, @answers) }

pub fn Journal.add(edit self, heard: Heard) {
  if heard.by is none {
    @answers = needed_answers(@answers + [heard], @after_past)
    return
  }

  @after_past = heard.added_to(@evidence())
  @past.extend(@answers)
  @past.push(heard)
  @answers.clear()
}

// Forgets every crew report but those in `remaining`.
pub fn Journal.keep_only(edit self, remaining: [Report]) {
  // The hold goes by those reports, and by no other.
  claim every report in remaining { @evidence().accounts_for(report.seen) }
  claim if @evidence().last_from_crew is some(last) {
    any report in remaining { report.seen == last }
  }

  kept = Set.of(remaining.map(report => (report.seen, report.by)))
  @past.retain(heard => heard.by is none or heard.by is some(by) and kept.has((heard.seen, by)))

  journaled = Set.of(@past.filter_map(heard => heard.by.map(by => (heard.seen, by))))
  older = remaining.filter(report => not journaled.has((report.seen, report.by)))
  @start = @start.with_only(older.map(report => report.seen))
  @after_past = replay(@start, @past)
}

// Drops each answer that the others make up for, both after `before` and with no crew report to
// outweigh them. So a journal grows with the reports, and not with the rounds.
fn needed_answers(take answers: List<Heard>, before: Evidence) -> List<Heard> {
  // A mistyped date hides the answers after it, unless it has been moved already.
  var starts: List<Evidence> = [before, Evidence.new()]
  starts.push_unique(replay(before, answers).with_only_move())

  outcomes = starts.map(start => (start, replay(start, answers)))
  for index in reverse 0..answers.size {
    if may_reach_back(answers, index) { continue }

    others = answers[..index] + answers[index + 1..]
    if outcomes.all(((start, end)) => replay(start, others) == end) { answers = others }
  }

  answers
}

// Whether the answer may act on what came before a report, once that's withdrawn.
fn may_reach_back(answers: [Heard], index: Int) -> Bool {
  // The first two healthy observations may pair up with an earlier one.
  first = answers.first_where(answer => answer.was_confirmation())?.seen
  if index == answers.find_where(answer => answer.was_confirmation()) { return true }
  if index == answers.find_where(answer => answer.was_confirmation() and answer.seen != first) {
    return true
  }

  // Trouble may outdate a crew's, or show that earlier trouble or good service is too far ahead.
  index == answers.find_max_by(answer => (answer.seen.power_out, answer.seen.observed_at))
    or index == answers.find_where(answer => answer.seen.power_out and answer.was_recent())
    or index == answers.find_last_where(answer => answer.seen.power_out)
}

fn replay(start: Evidence, history: [Heard]) -> Evidence {
  claim if start.last_from_crew is some(last) { result.accounts_for(last) }
  claim every heard in history {
    if heard.by is not none { result.accounts_for(heard.seen) }
  }

  claim result.last_from_crew == start.last_from_crew
    or any heard in history { heard.by is not none and result.last_from_crew == heard.seen }

  var evidence = start
  for heard in history { evidence = heard.added_to(evidence) }
  evidence
}

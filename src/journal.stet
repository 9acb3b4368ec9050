// What a region has heard since its first crew report. Evidence keeps only the latest trouble, and
// no good service during a hold, so a report is taken back by hearing all the rest again.
//
// This file records the steps and hears them again. Its parts choose which of the feed's answers to
// keep, and read the journals of an older release.
part journal/pruning, journal/upgrade

import bytes { Bytes }
import ./crew { Report }
import ./heard { Heard }
import ./region { Evidence, Observation, Status }

// Something that happened to a region. Hearing the rest again can't show what notices said of it.
pub type Step =
  | heard(Heard)
  // The last notice before a crew report had it in service. See `Evidence.with_trouble_over`.
  | in_service
  // A withdrawal found its confirmations stale.
  | lapse(at: Moment, freshness: Duration)

pub Step is Bytes

fn Step.added_to(self, evidence: Evidence) -> Evidence {
  match self {
    :heard(heard) => heard.added_to(evidence)
    :in_service => evidence.with_trouble_over()
    :lapse(at, freshness) => evidence.without_stale_service(at, freshness)
  }
}

fn Step.crew_report(self) -> (Observation, Text)? {
  :heard(heard) = self else return none
  heard.crew_report()
}

pub type Journal {
  // This may include crew reports, from a release that kept no journal.
  start: Evidence,
  // What happened up to the last crew report or lapse, and the evidence that this leaves.
  past: List<Step> = [],
  after_past: Evidence,
  // The feed's answers since then. Only those that a withdrawal may need are kept.
  answers: List<Heard> = [],
  // Whether the last notice had the region in service, with no crew report since. It becomes a step
  // only when a report comes, so that the rounds add none.
  is_in_service: Bool,
}
  claim every answer in @answers { answer.source() == :feed }

pub fn Journal.new(start: Evidence) -> Journal {
  Journal { start, after_past: start, is_in_service: start.status() == :in_service }
}

pub fn Journal.evidence(self) -> Evidence { after_answers(@after_past, @answers) }

// journal/upgrade.stet runs this on older journals too, so read its warning before you change it.
pub fn Journal.add(edit self, heard: Heard) {
  if heard.source() == :feed {
    @answers = pruned(@answers + [heard], @after_past)
    return
  }

  if @is_in_service { @record(:in_service) }
  @is_in_service = false
  @record(:heard(heard))
}

// `shown` is the region's status in the round's notice.
pub fn Journal.close_round(edit self, shown: Status) { @is_in_service = shown == :in_service }

pub fn Journal.drop_stale_service(edit self, now: Moment, freshness: Duration) {
  claim @evidence() == (old self).evidence().without_stale_service(now, freshness)

  lapse = Step.lapse(now, freshness)
  if lapse.added_to(@evidence()) != @evidence() { @record(lapse) }
}

fn Journal.record(edit self, step: Step) {
  @after_past = step.added_to(@evidence())
  @past.extend(@answers.map(answer => Step.heard(answer)))
  @past.push(step)
  @answers.clear()
}

// Forgets every crew report but those in `remaining`.
pub fn Journal.keep_only(edit self, remaining: [Report]) {
  // The hold goes by those reports, and by no other.
  claim every report in remaining { @evidence().accounts_for(report.seen) }
  claim if @evidence().last_from_crew is some(last) {
    any report in remaining { report.seen == last }
  }

  standing = Set.of(remaining.map(report => (report.seen, report.by)))
  @past.retain(step => step.crew_report().map(report => standing.has(report)) else true)

  journaled = Set.of(@past.filter_map(step => step.crew_report()))
  older = remaining.filter(report => not journaled.has((report.seen, report.by)))
  @start = @start.with_only(older.map(report => report.seen))
  @after_past = replay(@start, @past)
}

fn after_answers(start: Evidence, answers: [Heard]) -> Evidence {
  claim result.last_from_crew == start.last_from_crew

  var evidence = start
  for answer in answers {
    evidence = evidence.after(answer.seen, :feed, answer.at, answer.freshness)
  }

  evidence
}

fn replay(start: Evidence, history: [Step]) -> Evidence {
  claim if start.last_from_crew is some(last) { result.accounts_for(last) }
  claim every step in history {
    if step is :heard(heard) and heard.source() == :crew { result.accounts_for(heard.seen) }
  }

  claim result.last_from_crew == start.last_from_crew or any step in history {
    step is :heard(heard) and heard.source() == :crew and result.last_from_crew == heard.seen
  }

  var evidence = start
  for step in history { evidence = step.added_to(evidence) }
  evidence
}

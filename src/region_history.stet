// What holds of a region after any reports at all, however late, repeated or out of order. This is
// only for the prover. It speaks of the reports themselves, and not of what Evidence keeps of them.
import ./notice { Answer, Entry }
import ./region { Evidence, Observation, Source }

pub data Report { seen: Observation, source: Source, heard: Moment }

spec fn was_recent(report: Report, freshness: Duration) -> Bool {
  -10_000_000 <= report.heard.micros() - report.seen.observed_at.micros() <= freshness.micros()
}

spec fn is_healthy_and_recent(report: Report, freshness: Duration) -> Bool {
  not report.seen.power_out and was_recent(report, freshness)
}

// Whether some report of good service at the time `at` was recent when it was heard.
spec fn shows_service(reports: [Report], at: Moment, freshness: Duration) -> Bool {
  any report in reports {
    report.seen.observed_at == at and is_healthy_and_recent(report, freshness)
  }
}

// Trouble counts at its own date. Only a later report whose date agrees with our clock can show
// that date to be wrong, and then it counts as an hour after that report was heard. So does a
// feed's repeat of that same date, while it's still over an hour ahead.
spec fn is_after_all_trouble(reports: [Report], at: Moment, freshness: Duration) -> Bool {
  every i, report in reports {
    if report.seen.power_out {
      at > report.seen.observed_at or any j in 0..reports.size {
        can_move(reports, j, i, freshness) and at > reports[j].heard + 1h
      }
    }
  }
}

// Whether the report at `j` can show that the trouble at `i` has a wrong date.
spec fn can_move(reports: [Report], j: Int, i: Int, freshness: Duration) -> Bool {
  0 <= i < reports.size
    and 0 <= j < reports.size
    and was_recent(reports[j], freshness)
    and (j > i
      or reports[i].source == :feed
        and reports[i].seen.observed_at > reports[i].heard + 1h
        and has_trouble_before(reports, j, reports[i].seen.observed_at))
}

spec fn has_trouble_before(reports: [Report], end: Int, at: Moment) -> Bool {
  any i, report in reports {
    i < end and report.seen.power_out and report.seen.observed_at == at
  }
}

// Whether some report of trouble has the date `at`, and none has a later one.
spec fn is_last_trouble(reports: [Report], at: Moment) -> Bool {
  any report in reports { report.seen.power_out and report.seen.observed_at == at }
    and is_all_trouble_by(reports, at)
}

spec fn is_all_trouble_by(reports: [Report], latest: Moment) -> Bool {
  every report in reports {
    if report.seen.power_out { report.seen.observed_at <= latest }
  }
}

// Whether no trouble was over an hour ahead of the clock, when it was heard or at any later report.
spec fn is_trouble_believable(reports: [Report]) -> Bool {
  every j, later in reports {
    every i in 0..=j {
      if reports[i].seen.power_out { reports[i].seen.observed_at <= later.heard + 1h }
    }
  }
}

// Whether a crew saw the power out, and no crew saw it on at a later time.
spec fn is_held(reports: [Report]) -> Bool {
  any out in reports {
    out.source == :crew and out.seen.power_out and every on in reports {
      if on.source == :crew and not on.seen.power_out {
        on.seen.observed_at <= out.seen.observed_at
      }
    }
  }
}

spec fn was_made_by(reports: [Report], source: Source, power_out: Bool, at: Moment) -> Bool {
  any report in reports {
    report.source == source and report.seen.power_out == power_out and report.seen.observed_at == at
  }
}

// What a notice says of the region once all these reports have been heard.
pub fn entry_after(reports: [Report], answer: Answer, now: Moment, freshness: Duration) -> Entry {
  // An outage is dated by its last trouble, and never by good service that hasn't cleared it.
  claim if result.status == :outage
      and is_trouble_believable(reports)
      and is_all_trouble_by(reports, now + 1h) {
    any at: Moment {
      is_last_trouble(reports, at) and result.as_of == max(Moment.epoch(), at)
    }
  }

  // Good service is dated by a real healthy observation that's later than all trouble.
  claim if result.status == :in_service {
    result.as_of is some(at)
      and shows_service(reports, at, freshness)
      and is_after_all_trouble(reports, at, freshness)
  }

  // Nothing that a feed says, before or after, takes back an outage that a crew holds.
  claim if is_held(reports) { result.status == :outage }

  // The source really made the observation behind `as_of`.
  claim if result.status == :in_service {
    result.source is some(source)
      and result.as_of is some(at)
      and was_made_by(reports, source, false, at)
  }

  claim if result.status == :outage and is_trouble_believable(reports) {
    result.source is some(source) and any at: Moment {
      is_last_trouble(reports, at) and was_made_by(reports, source, true, at)
    }
  }

  Entry.of(answer, replay(reports, freshness), now, freshness)
}

pub fn replay(reports: [Report], freshness: Duration) -> Evidence {
  // A region is never said to be in service unless two different healthy observations are later
  // than every report of trouble that was ever heard.
  claim if result.status() == :in_service {
    any earlier: Moment {
      is_after_all_trouble(reports, earlier, freshness)
        and shows_service(reports, earlier, freshness)
        and any report in reports {
          report.seen.observed_at > earlier and is_healthy_and_recent(report, freshness)
        }
    }
  }

  // No trouble is forgotten, and none is made up.
  claim result.possible_trouble is none
  claim if result.status() == :unknown { not reports.any(report => report.seen.power_out) }
  claim if result.status() == :outage { reports.any(report => report.seen.power_out) }

  // The times that it keeps are those of real reports.
  claim if result.last_trouble is some(at) and is_trouble_believable(reports) {
    is_last_trouble(reports, at)
  }

  claim if result.status() == :in_service {
    result.last_healthy is some(at)
      and shows_service(reports, at, freshness)
      and is_after_all_trouble(reports, at, freshness)
  }

  // A region is held just when its crews' reports say so, in whatever order they came.
  claim result.is_held() == is_held(reports)

  claim if result.last_healthy is some(at) {
    was_made_by(reports, result.healthy_source, false, at)
  }

  claim if result.last_trouble is some(at) and is_trouble_believable(reports) {
    was_made_by(reports, result.trouble_source, true, at)
  }

  var evidence = Evidence.new()
  for index, next in reports {
    invariant if evidence.last_from_crew is some(last) {
      was_made_by(reports, :crew, last.power_out, last.observed_at)
    }

    invariant every i in 0..index {
      if reports[i].source == :crew {
        evidence.last_from_crew is some(last)
          and reports[i].seen.observed_at <= last.observed_at
          and if reports[i].seen.power_out and reports[i].seen.observed_at == last.observed_at {
            last.power_out
          }
      }
    }

    invariant every i in 0..index {
      if reports[i].seen.power_out {
        evidence.last_trouble is some(last)
          and (last >= reports[i].seen.observed_at or any j in 0..index {
            can_move(reports, j, i, freshness) and last >= reports[j].heard + 1h
          })
      }
    }

    invariant if evidence.last_trouble is some(last) {
      has_trouble_before(reports, index, last) or evidence.last_move?.to == last
    }

    invariant if evidence.last_move is some(move) {
      not is_trouble_believable(reports)
        and evidence.last_trouble is some(last)
        and any j in 0..index {
          was_recent(reports[j], freshness)
            and has_trouble_before(reports, j, move.from)
            and last >= reports[j].heard + 1h
        }
    }

    // If no date had to be moved, the last trouble is simply the latest so far.
    invariant if evidence.last_trouble is some(last) and is_trouble_believable(reports) {
      any i in 0..index {
        reports[i].seen.power_out and reports[i].seen.observed_at == last
      }
        and every i in 0..index {
          if reports[i].seen.power_out { reports[i].seen.observed_at <= last }
        }
    }

    invariant if evidence.last_healthy is some(at) { shows_service(reports, at, freshness) }
    invariant if evidence.cleared_at is some(at) {
      shows_service(reports, at, freshness) and any report in reports {
        report.seen.observed_at > at and is_healthy_and_recent(report, freshness)
      }
    }

    evidence = evidence.after(next.seen, next.source, next.heard, freshness)
  }

  evidence
}

// No history leaves a region stuck: two healthy observations that meet the rule always restore it,
// unless a crew holds it and the first isn't that hold's end.
pub proof fn two_confirmations_restore(
  evidence: Evidence,
  first: Report,
  second: Report,
  freshness: Duration,
) {
  require is_healthy_and_recent(first, freshness), is_healthy_and_recent(second, freshness)
  require is_healthy_and_recent(Report { ..first, heard: second.heard }, freshness)
  require first.seen.observed_at < second.seen.observed_at
  require if evidence.last_trouble is some(trouble) { first.seen.observed_at > trouble }
  require evidence.is_after_possible_trouble(first.seen.observed_at)
  require if evidence.last_from_crew is some(last) and last.power_out {
    first.source == :crew and first.seen.observed_at > last.observed_at
  }

  claim evidence
      .after(first.seen, first.source, first.heard, freshness)
      .after(second.seen, second.source, second.heard, freshness)
      .status()
    == :in_service
}

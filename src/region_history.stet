// What holds of a region after any reports at all, however late, repeated or out of order. This is
// only for the prover. It speaks of the reports themselves, and not of what Evidence keeps of them.
import ./notice { Answer, Entry }
import ./region { Evidence, Observation, Source }

// One report, from a feed or a crew, and when it was heard.
pub data Arrival { seen: Observation, source: Source, heard_at: Moment }

spec fn was_recent(arrival: Arrival, freshness: Duration) -> Bool {
  -10_000_000 <= arrival.heard_at.micros() - arrival.seen.observed_at.micros() <= freshness.micros()
}

spec fn is_healthy_and_recent(arrival: Arrival, freshness: Duration) -> Bool {
  not arrival.seen.power_out and was_recent(arrival, freshness)
}

// Whether some report of good service at the time `at` was recent when it was heard.
spec fn shows_service(history: [Arrival], at: Moment, freshness: Duration) -> Bool {
  any arrival in history {
    arrival.seen.observed_at == at and is_healthy_and_recent(arrival, freshness)
  }
}

// Trouble counts at its own date. Only a later report whose date agrees with our clock can show
// that date to be wrong, and then it counts as an hour after that report was heard. So does a
// feed's repeat of that same date, while it's still over an hour ahead.
spec fn is_after_all_trouble(history: [Arrival], at: Moment, freshness: Duration) -> Bool {
  every i, arrival in history {
    if arrival.seen.power_out {
      at > arrival.seen.observed_at or any j in 0..history.size {
        can_move(history, j, i, freshness) and at > history[j].heard_at + 1h
      }
    }
  }
}

// Whether the report at `j` can show that the trouble at `i` has a wrong date.
spec fn can_move(history: [Arrival], j: Int, i: Int, freshness: Duration) -> Bool {
  0 <= i < history.size
    and 0 <= j < history.size
    and was_recent(history[j], freshness)
    and (j > i
      or history[i].source == :feed
        and history[i].seen.observed_at > history[i].heard_at + 1h
        and has_trouble_before(history, j, history[i].seen.observed_at))
}

spec fn has_trouble_before(history: [Arrival], end: Int, at: Moment) -> Bool {
  any i, arrival in history {
    i < end and arrival.seen.power_out and arrival.seen.observed_at == at
  }
}

// Whether some report of trouble has the date `at`, and none has a later one.
spec fn is_last_trouble(history: [Arrival], at: Moment) -> Bool {
  any arrival in history { arrival.seen.power_out and arrival.seen.observed_at == at }
    and is_all_trouble_by(history, at)
}

spec fn is_all_trouble_by(history: [Arrival], latest: Moment) -> Bool {
  every arrival in history {
    if arrival.seen.power_out { arrival.seen.observed_at <= latest }
  }
}

// Whether no trouble was over an hour ahead of the clock, when it was heard or at any later report.
spec fn is_trouble_believable(history: [Arrival]) -> Bool {
  every j, later in history {
    every i in 0..=j {
      if history[i].seen.power_out { history[i].seen.observed_at <= later.heard_at + 1h }
    }
  }
}

// Whether a crew saw the power out, and no crew saw it on at a later time.
spec fn is_held(history: [Arrival]) -> Bool {
  any out in history {
    out.source == :crew and out.seen.power_out and every on in history {
      if on.source == :crew and not on.seen.power_out {
        on.seen.observed_at <= out.seen.observed_at
      }
    }
  }
}

spec fn was_made_by(history: [Arrival], source: Source, power_out: Bool, at: Moment) -> Bool {
  any arrival in history {
    arrival.source == source
      and arrival.seen.power_out == power_out
      and arrival.seen.observed_at == at
  }
}

// What a notice says of the region once all these reports have been heard.
pub fn entry_after(history: [Arrival], answer: Answer, now: Moment, freshness: Duration) -> Entry {
  // An outage is dated by its last trouble, and never by good service that hasn't cleared it.
  claim if result.status == :outage
      and is_trouble_believable(history)
      and is_all_trouble_by(history, now + 1h) {
    any at: Moment {
      is_last_trouble(history, at) and result.as_of == max(Moment.epoch(), at)
    }
  }

  // Good service is dated by a real healthy observation that's later than all trouble.
  claim if result.status == :in_service {
    result.as_of is some(at)
      and shows_service(history, at, freshness)
      and is_after_all_trouble(history, at, freshness)
  }

  // Nothing that a feed says, before or after, takes back an outage that a crew holds.
  claim if is_held(history) { result.status == :outage }

  // The source really made the observation behind `as_of`.
  claim if result.status == :in_service {
    result.source is some(source)
      and result.as_of is some(at)
      and was_made_by(history, source, false, at)
  }

  claim if result.status == :outage and is_trouble_believable(history) {
    result.source is some(source) and any at: Moment {
      is_last_trouble(history, at) and was_made_by(history, source, true, at)
    }
  }

  Entry.of(answer, replay(history, freshness), now, freshness)
}

pub fn replay(history: [Arrival], freshness: Duration) -> Evidence {
  // A region is never said to be in service unless two different healthy observations are later
  // than every report of trouble that was ever heard.
  claim if result.status() == :in_service {
    any earlier: Moment {
      is_after_all_trouble(history, earlier, freshness)
        and shows_service(history, earlier, freshness)
        and any arrival in history {
          arrival.seen.observed_at > earlier and is_healthy_and_recent(arrival, freshness)
        }
    }
  }

  // No trouble is forgotten, and none is made up.
  claim result.possible_trouble is none
  claim if result.status() == :unknown { not history.any(arrival => arrival.seen.power_out) }
  claim if result.status() == :outage { history.any(arrival => arrival.seen.power_out) }

  // The times that it keeps are those of real reports.
  claim if result.last_trouble is some(at) and is_trouble_believable(history) {
    is_last_trouble(history, at)
  }

  claim if result.status() == :in_service {
    result.last_healthy is some(at)
      and shows_service(history, at, freshness)
      and is_after_all_trouble(history, at, freshness)
  }

  // A region is held just when its crews' reports say so, in whatever order they came.
  claim result.is_held() == is_held(history)

  claim if result.last_healthy is some(at) {
    was_made_by(history, result.healthy_source, false, at)
  }

  claim if result.last_trouble is some(at) and is_trouble_believable(history) {
    was_made_by(history, result.trouble_source, true, at)
  }

  var evidence = Evidence.new()
  for index, next in history {
    invariant if evidence.last_from_crew is some(last) {
      was_made_by(history, :crew, last.power_out, last.observed_at)
    }

    invariant every i in 0..index {
      if history[i].source == :crew {
        evidence.last_from_crew is some(last)
          and history[i].seen.observed_at <= last.observed_at
          and if history[i].seen.power_out and history[i].seen.observed_at == last.observed_at {
            last.power_out
          }
      }
    }

    invariant every i in 0..index {
      if history[i].seen.power_out {
        evidence.last_trouble is some(last)
          and (last >= history[i].seen.observed_at or any j in 0..index {
            can_move(history, j, i, freshness) and last >= history[j].heard_at + 1h
          })
      }
    }

    invariant if evidence.last_trouble is some(last) {
      has_trouble_before(history, index, last) or evidence.last_move?.to == last
    }

    invariant if evidence.last_move is some(move) {
      not is_trouble_believable(history)
        and evidence.last_trouble is some(last)
        and any j in 0..index {
          was_recent(history[j], freshness)
            and has_trouble_before(history, j, move.from)
            and last >= history[j].heard_at + 1h
        }
    }

    // If no date had to be moved, the last trouble is simply the latest so far.
    invariant if evidence.last_trouble is some(last) and is_trouble_believable(history) {
      any i in 0..index {
        history[i].seen.power_out and history[i].seen.observed_at == last
      }
        and every i in 0..index {
          if history[i].seen.power_out { history[i].seen.observed_at <= last }
        }
    }

    invariant if evidence.last_healthy is some(at) { shows_service(history, at, freshness) }
    invariant if evidence.cleared_at is some(at) {
      shows_service(history, at, freshness) and any arrival in history {
        arrival.seen.observed_at > at and is_healthy_and_recent(arrival, freshness)
      }
    }

    evidence = evidence.after(next.seen, next.source, next.heard_at, freshness)
  }

  evidence
}

// No history leaves a region stuck: two healthy observations that meet the rule always restore it,
// unless a crew holds it and the first isn't that hold's end.
pub proof fn two_confirmations_restore(
  evidence: Evidence,
  first: Arrival,
  second: Arrival,
  freshness: Duration,
) {
  require is_healthy_and_recent(first, freshness), is_healthy_and_recent(second, freshness)
  require is_healthy_and_recent(Arrival { ..first, heard_at: second.heard_at }, freshness)
  require first.seen.observed_at < second.seen.observed_at
  require if evidence.last_trouble is some(trouble) { first.seen.observed_at > trouble }
  require evidence.is_after_possible_trouble(first.seen.observed_at)
  require if evidence.last_from_crew is some(last) and last.power_out {
    first.source == :crew and first.seen.observed_at > last.observed_at
  }

  claim evidence
      .after(first.seen, first.source, first.heard_at, freshness)
      .after(second.seen, second.source, second.heard_at, freshness)
      .status()
    == :in_service
}

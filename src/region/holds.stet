// A region is held while its latest crew report says out. No good service counts during a hold.
part of region

pub fn Evidence.is_held(self) -> Bool { @last_from_crew is some(last) and last.power_out }

pub fn Evidence.is_held_by(self, seen: Observation) -> Bool {
  seen.power_out and @last_from_crew == seen
}

// At equal times, `out` wins.
fn Evidence.is_latest_from_crew(self, seen: Observation) -> Bool {
  last = @last_from_crew else return true
  seen.observed_at > last.observed_at
    or seen.observed_at == last.observed_at and seen.power_out and not last.power_out
}

// Places a hold or lifts one, and then counts the report like any other.
fn Evidence.after_latest_from_crew(
  self,
  seen: Observation,
  now: Moment,
  freshness: Duration,
) -> Evidence {
  if seen.power_out {
    return Evidence { ..@started_over(seen.observed_at, :crew), last_from_crew: seen }
  }

  Evidence { ..self, last_from_crew: seen }.after_healthy(seen.observed_at, :crew, now, freshness)
}

// Whether the crew report that decides the hold is `seen`, or one that overrides it.
pub spec fn Evidence.accounts_for(self, seen: Observation) -> Bool {
  @last_from_crew is some(last)
    and seen.observed_at <= last.observed_at
    and if seen.power_out and seen.observed_at == last.observed_at { last.power_out }
}

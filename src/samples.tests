// How every test makes an observation, and what carries it. A time that's a plain number is in
// seconds from 2027-01-15T08:00:00Z.
import ./crew { Report }
import ./heard { Heard }
import ./notice { Answer }
import ./region { Observation }

pub fn at(seconds: Int) -> Moment { Moment.from_seconds(1_800_000_000 + seconds) }

// ## Observations

pub fn out(observed: Int) -> Observation { out_at(at(observed)) }
pub fn on(observed: Int) -> Observation { on_at(at(observed)) }

pub fn out_at(observed_at: Moment) -> Observation { Observation { power_out: true, observed_at } }
pub fn on_at(observed_at: Moment) -> Observation { Observation { power_out: false, observed_at } }

// Trouble whose year is decades ahead.
pub const mistyped = out(2_000_000_000)

// ## As a region hears them

pub fn feed(seen: Observation, heard: Int? = none) -> Heard {
  Heard.from_feed(seen, heard_at(seen, heard), 5m)
}

pub fn crew(seen: Observation, heard: Int? = none, by: Str = "Unit 7") -> Heard {
  Heard.from_crew(report("a", seen, by), heard_at(seen, heard), 5m)
}

// An observation is heard at the moment that it's made, unless `heard` says when.
fn heard_at(seen: Observation, heard: Int?) -> Moment {
  if heard is some(seconds) { at(seconds) } else { seen.observed_at }
}

// ## As a round gets them

pub fn answer(region: Str, seen: Observation) -> Answer { Answer { region, seen } }
pub fn missed(region: Str) -> Answer { Answer { region, seen: none } }

pub fn report(region: Str, seen: Observation, by: Str = "Unit 7") -> Report {
  Report { region, seen, by }
}

// The rule that decides whether one region has power, from what its feed and crews have reported.
// `Evidence.after` is that rule. The parts add holds, mistyped dates and withdrawals to it.
part region/holds, region/moved_dates, region/withdrawals, region/claims

import bytes { Bytes }
import json { Json }

// How far a feed's or a crew's clock may run ahead of ours before its observations stop being
// recent.
pub const max_clock_skew = 10s

pub type Status = unknown | outage | in_service

// Who made an observation.
pub type Source = feed | crew

// Two observations of a region are the same one if they say the same about the same moment.
pub data Observation is Json { power_out: Bool, observed_at: Moment }

pub Observation is Bytes

pub fn is_recent(observed_at: Moment, now: Moment, freshness: Duration) -> Bool {
  claim result == (-10_000_000 <= now.micros() - observed_at.micros() <= freshness.micros())

  -max_clock_skew <= now - observed_at <= freshness
}

// All that has to be remembered of a region's observations. Each Moment is a time of observation.
pub type Evidence {
  pub readonly last_trouble: Moment? = none,
  // The healthy observation that the next one may pair up with.
  pub readonly last_healthy: Moment? = none,
  // The earlier of the latest two healthy observations that showed the region to be in service.
  pub readonly cleared_at: Moment? = none,
  // Who made the observations behind `last_trouble` and `last_healthy`.
  pub readonly trouble_source: Source = :feed,
  pub readonly healthy_source: Source = :feed,
  // The latest crew report, by its own time. While that says out, it holds the region.
  pub readonly last_from_crew: Observation? = none,
  // The feed may have had trouble as late as this, which a withdrawn report overwrote. That can
  // only be so if the report was taken in by a release that kept no journal.
  pub readonly possible_trouble: Moment? = none,
  // The last trouble to be moved, which its feed may go on giving.
  pub readonly last_move: Move? = none,
  // Makes a region with no confirmations unknown, and not an outage. Only a journal sets it, for a
  // withdrawal, so it stays false when a region is restored in the ordinary way. See
  // `with_trouble_over`.
  pub readonly is_trouble_over: Bool = false,
}
  claim if @last_healthy is some(healthy) and @last_trouble is some(trouble) { healthy > trouble }
  claim if @cleared_at is some(cleared) and @last_trouble is some(trouble) { cleared > trouble }

  // A held region is an outage, with no good service to its credit.
  claim if @last_from_crew is some(last) and last.power_out {
    @last_trouble is not none
      and not @is_trouble_over
      and @last_healthy is none
      and @cleared_at is none
  }

pub Evidence is Bytes

pub fn Evidence.new() -> Evidence { Evidence {} }

pub fn Evidence.status(self) -> Status {
  if @cleared_at is not none { return :in_service }
  if @last_trouble is none or @is_trouble_over { :unknown } else { :outage }
}

// Returns the evidence once `seen` has been heard from `source` at the time `now`.
pub fn Evidence.after(
  self,
  seen: Observation,
  source: Source,
  now: Moment,
  freshness: Duration,
) -> Evidence {
  // Service is restored when, and only when, there are two separate healthy observations, both
  // recent and both later than the last trouble.
  claim if @status() != :in_service {
    (result.status() == :in_service)
      == (not seen.power_out
        and @last_healthy is some(first)
        and first != seen.observed_at
        and [first, seen.observed_at].all(at => is_recent(at, now, freshness))
        and (@last_trouble is none or @last_trouble is some(trouble) and seen.observed_at > trouble)
        and @is_after_possible_trouble(seen.observed_at))
  }

  // A region that it restores keeps those two. region/claims.stet has the other claims.
  claim result.is_as_fresh_as(self, now, freshness)

  if @repeats_moved_date(seen, source, now) { return self }

  // A date that's far ahead may be right, and our clock slow. A recent report shows that it isn't.
  known = if is_recent(seen.observed_at, now, freshness) {
    @with_trouble_by(now + max_trouble_lead)
  } else {
    self
  }

  if source == :crew and known.is_latest_from_crew(seen) {
    known.after_latest_from_crew(seen, now, freshness)
  } else if seen.power_out {
    known.after_trouble(seen.observed_at, source, now)
  } else {
    known.after_healthy(seen.observed_at, source, now, freshness)
  }
}

// ## Good service

fn Evidence.after_healthy(
  self,
  at: Moment,
  source: Source,
  now: Moment,
  freshness: Duration,
) -> Evidence {
  if @is_held() or not is_recent(at, now, freshness) or not @is_after_trouble(at) { return self }
  if @possible_trouble is some(possible) and at <= possible { return self }

  recent = if @last_healthy is some(kept) and is_recent(kept, now, freshness) { kept } else { none }
  healthy_source = if becomes_source(source, at, recent) { source } else { @healthy_source }
  if recent is some(other) and other != at {
    (earlier, later) = (min(other, at), max(other, at))

    // The latest two are kept. One that's after both of these is from before the clock was set
    // back.
    cleared_at = if @cleared_at is some(kept) and earlier < kept < later { kept } else { earlier }
    return Evidence { ..self, last_healthy: later, cleared_at, healthy_source }
  }

  Evidence { ..self, last_healthy: at, healthy_source }
}

fn Evidence.is_after_trouble(self, at: Moment) -> Bool {
  trouble = @last_trouble else return true
  at > trouble
}

// ## Trouble

fn Evidence.after_trouble(self, at: Moment, source: Source, now: Moment) -> Evidence {
  // The dates can't show that such a confirmation came after the trouble.
  if @has_future_confirmation(now) { return @started_over(at, source) }

  trouble_source = @trouble_source_after(at, source)
  if not @is_after_trouble(at) { return Evidence { ..self, trouble_source } }

  // A report that turns up late doesn't reopen an outage that two later observations have closed.
  if @cleared_at is some(cleared)
      and cleared > at
      and @last_healthy is some(healthy)
      and healthy > at {
    return Evidence { ..self, last_trouble: at, trouble_source, is_trouble_over: false }
  }

  @started_over(at, source)
}

fn Evidence.started_over(self, trouble: Moment, source: Source) -> Evidence {
  Evidence {
    ..self,
    last_trouble: max(trouble, @last_trouble else trouble),
    trouble_source: @trouble_source_after(trouble, source),
    is_trouble_over: false,
    last_healthy: none,
    cleared_at: none,
  }
}

// This is so only once our clock has been set back.
fn Evidence.has_future_confirmation(self, now: Moment) -> Bool {
  @cleared_at is some(cleared) and cleared - now > max_clock_skew
    or @last_healthy is some(healthy) and healthy - now > max_clock_skew
}

// ## Sources

fn Evidence.trouble_source_after(self, at: Moment, source: Source) -> Source {
  if becomes_source(source, at, @last_trouble) { source } else { @trouble_source }
}

// Whoever made the latest observation is its source. If both did, that's the feed.
fn becomes_source(source: Source, at: Moment, latest: Moment?) -> Bool {
  other = latest else return true
  at > other or at == other and source == :feed
}

// ## Terms for claims

// Whether the region is in service by two separate observations that are both still recent.
pub spec fn Evidence.is_freshly_confirmed(self, now: Moment, freshness: Duration) -> Bool {
  @cleared_at is some(first)
    and @last_healthy is some(second)
    and now.micros() - freshness.micros() <= first.micros()
    and first < second
    and second.micros() <= now.micros() + 10_000_000
}

// Whether the region is in service by recent observations, unless it was so by stale ones `before`.
pub spec fn Evidence.is_as_fresh_as(
  self,
  before: Evidence,
  now: Moment,
  freshness: Duration,
) -> Bool {
  @status() != :in_service
    or @is_freshly_confirmed(now, freshness)
    or before.status() == :in_service and not before.is_freshly_confirmed(now, freshness)
}

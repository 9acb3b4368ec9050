// The rule that decides whether one region has power, from what its feed and crews have reported.
// `Evidence.after` is that rule. The parts have what crews, mistyped dates and withdrawals add to
// it.
part region/holds, region/moved_dates, region/withdrawals

import bytes { Bytes }
import json { Json }

// How far a feed's or a crew's clock may run ahead of ours before its observations stop being
// recent.
pub const max_clock_skew = 10s

pub type Status = unknown | outage | in_service

// Who made an observation.
pub type Source = feed | crew

// Two observations of a region are the same one if they say the same about the same moment.
pub data Observation is Json { power_out: Bool, observed_at: Moment }

pub Observation is Bytes

pub fn is_recent(observed_at: Moment, now: Moment, freshness: Duration) -> Bool {
  claim result == (-10_000_000 <= now.micros() - observed_at.micros() <= freshness.micros())

  -max_clock_skew <= now - observed_at <= freshness
}

// All that has to be remembered of a region's observations. Each Moment is a time of observation.
pub type Evidence {
  pub readonly last_trouble: Moment? = none,
  // The healthy observation that the next one may pair up with.
  pub readonly last_healthy: Moment? = none,
  // The earlier of the latest two healthy observations that showed the region to be in service.
  pub readonly cleared_at: Moment? = none,
  // Who made the observations behind `last_trouble` and `last_healthy`.
  pub readonly trouble_source: Source = :feed,
  pub readonly healthy_source: Source = :feed,
  // The latest crew report, by its own time. While that says out, it holds the region.
  pub readonly last_from_crew: Observation? = none,
  // The feed may have had trouble as late as this, which a withdrawn report overwrote. That can
  // only be so if the report was taken in by a release that kept no journal.
  pub readonly possible_trouble: Moment? = none,
  // The last trouble to be moved, which its feed may go on giving.
  pub readonly last_move: Move? = none,
  // Makes a region with no confirmations unknown, and not an outage. Only a journal sets it, for a
  // withdrawal, so it stays false when a region is restored in the ordinary way. See
  // `with_trouble_over`.
  pub readonly is_trouble_over: Bool = false,
}
  claim if @last_healthy is some(healthy) and @last_trouble is some(trouble) { healthy > trouble }
  claim if @cleared_at is some(cleared) and @last_trouble is some(trouble) { cleared > trouble }

  // A held region is an outage, with no good service to its credit.
  claim if @last_from_crew is some(last) and last.power_out {
    @last_trouble is not none
      and not @is_trouble_over
      and @last_healthy is none
      and @cleared_at is none
  }

pub Evidence is Bytes

pub fn Evidence.new() -> Evidence { Evidence {} }

pub fn Evidence.status(self) -> Status {
  if @cleared_at is not none { return :in_service }
  if @last_trouble is none or @is_trouble_over { :unknown } else { :outage }
}

// Whether the region is in service by two separate observations that are both still recent.
pub spec fn Evidence.is_freshly_confirmed(self, now: Moment, freshness: Duration) -> Bool {
  @cleared_at is some(first)
    and @last_healthy is some(second)
    and now.micros() - freshness.micros() <= first.micros()
    and first < second
    and second.micros() <= now.micros() + 10_000_000
}

// Whether the region is in service by recent observations, unless it was so by stale ones `before`.
pub spec fn Evidence.is_as_fresh_as(
  self,
  before: Evidence,
  now: Moment,
  freshness: Duration,
) -> Bool {
  @status() != :in_service
    or @is_freshly_confirmed(now, freshness)
    or before.status() == :in_service and not before.is_freshly_confirmed(now, freshness)
}

// Returns the evidence once `seen` has been heard from `source` at the time `now`.
pub fn Evidence.after(
  self,
  seen: Observation,
  source: Source,
  now: Moment,
  freshness: Duration,
) -> Evidence {
  // Service is restored when, and only when, there are two separate healthy observations, both
  // recent and both later than the last trouble.
  claim if @status() != :in_service {
    (result.status() == :in_service)
      == (not seen.power_out
        and @last_healthy is some(first)
        and first != seen.observed_at
        and [first, seen.observed_at].all(at => is_recent(at, now, freshness))
        and (@last_trouble is none or @last_trouble is some(trouble) and seen.observed_at > trouble)
        and @is_after_possible_trouble(seen.observed_at))
  }

  claim result.is_as_fresh_as(self, now, freshness)

  // A healthy observation that counts isn't thrown away, so restoration is always within reach.
  claim if not seen.power_out
      and not result.is_held()
      and @is_after_possible_trouble(seen.observed_at)
      and is_recent(seen.observed_at, now, freshness)
      and (@last_trouble is none or @last_trouble is some(trouble) and seen.observed_at > trouble) {
    result.last_healthy is some(kept)
      and kept >= seen.observed_at
      and is_recent(kept, now, freshness)
  }

  // New trouble starts the count over, unless two later observations have already cleared it.
  claim if seen.power_out
      and not @repeats_moved_date(seen, source, now)
      and (@last_trouble is none or @last_trouble is some(trouble) and seen.observed_at > trouble) {
    result.last_trouble == seen.observed_at
      and (result.status() == :outage and result.last_healthy is none
        or @cleared_at is some(cleared) and cleared > seen.observed_at)
  }

  // Once a feed's dates agree with our clock, no trouble holds its outage for over an hour more.
  claim if is_recent(seen.observed_at, now, freshness) and result.last_trouble is some(trouble) {
    trouble - now <= 1h
  }

  // Trouble is only ever outweighed by two confirmations from between its own date and now. But
  // hearing again of trouble that's over leaves an unknown region as it is.
  claim if seen.power_out
      and not @repeats_moved_date(seen, source, now)
      and result.status() != :outage {
    (@status() == :in_service
        or @status() == :unknown and @is_trouble_over and not @is_after_trouble(seen.observed_at))
      and every kept in [@cleared_at, @last_healthy] {
        if kept is some(at) { seen.observed_at < at and at - now <= 10s }
      }
  }

  // A report that's old news changes nothing, so fetching one again can't undo a confirmation. But
  // a feed that has seen the very same trouble becomes its source, and a crew's latest report
  // always decides the hold.
  claim if @last_trouble is some(trouble)
      and not (source == :crew and @is_latest_from_crew(seen))
      and seen.observed_at <= trouble
      and trouble - now <= 1h
      and (@possible_trouble else now) - now <= 1h
      and [@cleared_at, @last_healthy].all(kept => (kept else now) - now <= 10s) {
    is_same_trouble = source == :feed and seen.power_out and seen.observed_at == trouble
    result == if is_same_trouble { Evidence { ..self, trouble_source: :feed } } else { self }
  }

  // Trouble that's moved is remembered by the date that it came with, until other trouble is moved.
  claim result.last_move?.from
    == if is_recent(seen.observed_at, now, freshness)
        and @last_trouble is some(trouble)
        and trouble - now > 1h
        and trouble != @last_move?.to {
          @last_trouble
        } else {
          @last_move?.from
        }

  // Fetching it again changes nothing while it's over an hour ahead.
  claim if source == :feed
      and seen.power_out
      and @last_move?.from == seen.observed_at
      and seen.observed_at - now > 1h {
    result == self
  }

  // Only trouble takes a region out of service, however old its confirmations grow.
  claim if @status() == :in_service and not seen.power_out { result.status() == :in_service }

  // Until the clock is set back, nothing weakens a region's two confirmations but a hold, or
  // trouble that's as late as one of them. So older reports, however many, leave it in service.
  claim if @cleared_at is some(first)
      and @last_healthy is some(second)
      and first < second <= now + 10s
      and not result.is_held()
      and not (seen.power_out and seen.observed_at >= first) {
    result.cleared_at is some(new_first)
      and result.last_healthy is some(new_second)
      and first <= new_first < new_second
      and second <= new_second <= now + 10s
  }

  // Only a crew places or lifts a hold. Its latest report decides, and at equal times `out` wins.
  claim result.last_from_crew == match @last_from_crew {
    _ if source == :feed => @last_from_crew
    some(last) if seen.observed_at < last.observed_at => last
    some(last) if seen.observed_at == last.observed_at and last.power_out => last
    else => seen
  }

  // A feed never clears a hold, and the report that lifts one doesn't restore service by itself.
  claim if @is_held() { result.status() == :outage }

  if @repeats_moved_date(seen, source, now) { return self }

  // A date that's far ahead may be right, and our clock slow. A recent report shows that it isn't.
  known = if is_recent(seen.observed_at, now, freshness) {
    @with_trouble_by(now + max_trouble_lead)
  } else {
    self
  }

  if source == :crew and known.is_latest_from_crew(seen) {
    known.after_latest_from_crew(seen, now, freshness)
  } else if seen.power_out {
    known.after_trouble(seen.observed_at, source, now)
  } else {
    known.after_healthy(seen.observed_at, source, now, freshness)
  }
}

// ## Good service

fn Evidence.after_healthy(
  self,
  at: Moment,
  source: Source,
  now: Moment,
  freshness: Duration,
) -> Evidence {
  if @is_held() or not is_recent(at, now, freshness) or not @is_after_trouble(at) { return self }
  if @possible_trouble is some(possible) and at <= possible { return self }

  recent = if @last_healthy is some(kept) and is_recent(kept, now, freshness) { kept } else { none }
  healthy_source = if becomes_source(source, at, recent) { source } else { @healthy_source }
  if recent is some(other) and other != at {
    (earlier, later) = (min(other, at), max(other, at))

    // The latest two are kept. One that's after both of these is from before the clock was set
    // back.
    cleared_at = if @cleared_at is some(kept) and earlier < kept < later { kept } else { earlier }
    return Evidence { ..self, last_healthy: later, cleared_at, healthy_source }
  }

  Evidence { ..self, last_healthy: at, healthy_source }
}

fn Evidence.is_after_trouble(self, at: Moment) -> Bool {
  trouble = @last_trouble else return true
  at > trouble
}

// ## Trouble

fn Evidence.after_trouble(self, at: Moment, source: Source, now: Moment) -> Evidence {
  // The dates can't show that such a confirmation came after the trouble.
  if @has_future_confirmation(now) { return @started_over(at, source) }

  trouble_source = @trouble_source_after(at, source)
  if not @is_after_trouble(at) { return Evidence { ..self, trouble_source } }

  // A report that turns up late doesn't reopen an outage that two later observations have closed.
  if @cleared_at is some(cleared)
      and cleared > at
      and @last_healthy is some(healthy)
      and healthy > at {
    return Evidence { ..self, last_trouble: at, trouble_source, is_trouble_over: false }
  }

  @started_over(at, source)
}

fn Evidence.started_over(self, trouble: Moment, source: Source) -> Evidence {
  Evidence {
    ..self,
    last_trouble: max(trouble, @last_trouble else trouble),
    trouble_source: @trouble_source_after(trouble, source),
    is_trouble_over: false,
    last_healthy: none,
    cleared_at: none,
  }
}

// This is so only once our clock has been set back.
fn Evidence.has_future_confirmation(self, now: Moment) -> Bool {
  @cleared_at is some(cleared) and cleared - now > max_clock_skew
    or @last_healthy is some(healthy) and healthy - now > max_clock_skew
}

// ## Sources

fn Evidence.trouble_source_after(self, at: Moment, source: Source) -> Source {
  if becomes_source(source, at, @last_trouble) { source } else { @trouble_source }
}

// Whoever made the latest observation is its source. If both did, that's the feed.
fn becomes_source(source: Source, at: Moment, latest: Moment?) -> Bool {
  other = latest else return true
  at > other or at == other and source == :feed
}

// What's proved of `Evidence.after`, besides its own claims of when service is restored. Each of
// these is about one observation, and region_history.stet has those about a whole history.
part of region

// ## Good service

pub proof fn Evidence.keeps_good_service(
  self,
  seen: Observation,
  source: Source,
  now: Moment,
  freshness: Duration,
) {
  spec next = @after(seen, source, now, freshness)

  // A healthy observation that counts isn't thrown away, so restoration is always within reach.
  claim if not seen.power_out
      and not next.is_held()
      and @is_after_possible_trouble(seen.observed_at)
      and is_recent(seen.observed_at, now, freshness)
      and (@last_trouble is none or @last_trouble is some(trouble) and seen.observed_at > trouble) {
    next.last_healthy is some(kept) and kept >= seen.observed_at and is_recent(kept, now, freshness)
  }

  // Only trouble takes a region out of service, however old its confirmations grow.
  claim if @status() == :in_service and not seen.power_out { next.status() == :in_service }

  // Until the clock is set back, nothing weakens a region's two confirmations but a hold, or
  // trouble that's as late as one of them. So older reports, however many, leave it in service.
  claim if @cleared_at is some(first)
      and @last_healthy is some(second)
      and first < second <= now + 10s
      and not next.is_held()
      and not (seen.power_out and seen.observed_at >= first) {
    next.cleared_at is some(new_first)
      and next.last_healthy is some(new_second)
      and first <= new_first < new_second
      and second <= new_second <= now + 10s
  }
}

// ## Trouble

pub proof fn Evidence.heeds_trouble(
  self,
  seen: Observation,
  source: Source,
  now: Moment,
  freshness: Duration,
) {
  spec next = @after(seen, source, now, freshness)

  // New trouble starts the count over, unless two later observations have already cleared it.
  claim if seen.power_out
      and not @repeats_moved_date(seen, source, now)
      and (@last_trouble is none or @last_trouble is some(trouble) and seen.observed_at > trouble) {
    next.last_trouble == seen.observed_at
      and (next.status() == :outage and next.last_healthy is none
        or @cleared_at is some(cleared) and cleared > seen.observed_at)
  }

  // Trouble is only ever outweighed by two confirmations from between its own date and now. But
  // hearing again of trouble that's over leaves an unknown region as it is.
  claim if seen.power_out
      and not @repeats_moved_date(seen, source, now)
      and next.status() != :outage {
    (@status() == :in_service
        or @status() == :unknown and @is_trouble_over and not @is_after_trouble(seen.observed_at))
      and every kept in [@cleared_at, @last_healthy] {
        if kept is some(at) { seen.observed_at < at and at - now <= 10s }
      }
  }

  // A report that's old news changes nothing, so fetching one again can't undo a confirmation. But
  // a feed that has seen the very same trouble becomes its source, and a crew's latest report
  // always decides the hold.
  claim if @last_trouble is some(trouble)
      and not (source == :crew and @is_latest_from_crew(seen))
      and seen.observed_at <= trouble
      and trouble - now <= 1h
      and (@possible_trouble else now) - now <= 1h
      and [@cleared_at, @last_healthy].all(kept => (kept else now) - now <= 10s) {
    is_same_trouble = source == :feed and seen.power_out and seen.observed_at == trouble
    next == if is_same_trouble { Evidence { ..self, trouble_source: :feed } } else { self }
  }
}

// ## Mistyped dates

pub proof fn Evidence.limits_mistyped_dates(
  self,
  seen: Observation,
  source: Source,
  now: Moment,
  freshness: Duration,
) {
  spec next = @after(seen, source, now, freshness)

  // Once a feed's dates agree with our clock, no trouble holds its outage for over an hour more.
  claim if is_recent(seen.observed_at, now, freshness) and next.last_trouble is some(trouble) {
    trouble - now <= 1h
  }

  // Trouble that's moved is remembered by the date that it came with, until other trouble is moved.
  claim next.last_move?.from
    == if is_recent(seen.observed_at, now, freshness)
        and @last_trouble is some(trouble)
        and trouble - now > 1h
        and trouble != @last_move?.to {
          @last_trouble
        } else {
          @last_move?.from
        }

  // Fetching it again changes nothing while it's over an hour ahead.
  claim if source == :feed
      and seen.power_out
      and @last_move?.from == seen.observed_at
      and seen.observed_at - now > 1h {
    next == self
  }
}

// ## Holds

pub proof fn Evidence.follows_crews(
  self,
  seen: Observation,
  source: Source,
  now: Moment,
  freshness: Duration,
) {
  spec next = @after(seen, source, now, freshness)

  // Only a crew places or lifts a hold. Its latest report decides, and at equal times `out` wins.
  claim next.last_from_crew == match @last_from_crew {
    _ if source == :feed => @last_from_crew
    some(last) if seen.observed_at < last.observed_at => last
    some(last) if seen.observed_at == last.observed_at and last.power_out => last
    else => seen
  }

  // A feed never clears a hold, and the report that lifts one doesn't restore service by itself.
  claim if @is_held() { next.status() == :outage }
}

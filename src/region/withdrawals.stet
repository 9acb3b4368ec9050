// What a journal does to a region's evidence as it takes a report back, besides hearing the rest
// again.
part of region

// Notes that a notice has had the region in service since its last trouble was first heard. If a
// withdrawal then finds its confirmations stale, it's unknown, and that trouble isn't published
// again. New trouble or a hold clears the note.
//
// Hearing the rest again can't show what the notices said, so the fact gets here in three stages.
// 1. As each round closes, `Journal.is_in_service` is set to what its notice says.
// 2. If that's true when a crew report comes, the journal records `Step.in_service` before the
//    report.
// 3. That step calls this whenever it's played, which sets `is_trouble_over` in the journal's
//    evidence. The region's own evidence gets it only when a withdrawal replaces that.
pub fn Evidence.with_trouble_over(self) -> Evidence {
  if @is_held() { self } else { Evidence { ..self, is_trouble_over: true } }
}

// Takes the region out of service unless both of its confirmations are still recent. The later one
// can still pair up with the next.
pub fn Evidence.without_stale_service(self, now: Moment, freshness: Duration) -> Evidence {
  claim (result.status() == :in_service) == @is_freshly_confirmed(now, freshness)

  if @cleared_at is some(first)
      and @last_healthy is some(second)
      and first < second
      and is_recent(first, now, freshness)
      and is_recent(second, now, freshness) {
    return self
  }

  Evidence { ..self, cleared_at: none }
}

// ## Reports that a release without journals took in

// Returns the evidence with no crew reports but `remaining`, as far as that can be told without a
// journal. Good service that the others wiped out doesn't come back.
pub fn Evidence.with_only(self, remaining: [Observation]) -> Evidence {
  claim every seen in remaining { result.accounts_for(seen) }
  claim if result.last_from_crew is some(last) { remaining.has(last) }

  // It restores nothing, and lets no older good service count than before.
  claim if result.status() == :in_service { @status() == :in_service }
  claim every at: Moment {
    if result.is_after_trouble(at) and result.is_after_possible_trouble(at) {
      @is_after_trouble(at) and @is_after_possible_trouble(at)
    }
  }

  last_out = latest_time(remaining, power_out: true)
  last_on = latest_time(remaining, power_out: false)
  unheld = Evidence {
    ..self,
    last_from_crew: last_on.map(observed_at => Observation { power_out: false, observed_at }),
  }.with_crew_trouble_by(last_out)

  observed_at = last_out else return unheld
  seen = Observation { power_out: true, observed_at }
  if not unheld.is_latest_from_crew(seen) { return unheld }
  Evidence { ..unheld.started_over(observed_at, :crew), last_from_crew: seen }
}

fn latest_time(reports: [Observation], power_out: Bool) -> Moment? {
  reports.filter(seen => seen.power_out == power_out).map(seen => seen.observed_at).max()
}

// Takes a crew's trouble back to `last_out`. The feed's may have been in between, so good service
// still has to be later than the date that's taken back.
fn Evidence.with_crew_trouble_by(self, last_out: Moment?) -> Evidence {
  proved require not @is_held()

  trouble = @last_trouble else return self
  if @trouble_source == :feed or last_out is some(at) and at >= trouble { return self }
  Evidence {
    ..self,
    last_trouble: last_out,
    possible_trouble: max(trouble, @possible_trouble else trouble),
  }
}

pub spec fn Evidence.is_after_possible_trouble(self, at: Moment) -> Bool {
  if @possible_trouble is some(possible) { at > possible } else { true }
}

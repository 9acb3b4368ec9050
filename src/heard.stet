// An observation as a round heard it, from a region's feed or from a crew.
import bytes { Bytes }
import ./crew { Report }
import ./region { Evidence, Observation, Source }

// It keeps the time and the limit that its round judged it by. Judging it by later ones could make
// a stale observation count, or a confirmation expire.
pub type Heard {
  pub readonly seen: Observation,
  // Saved journals have only this to tell a crew from the feed. Other modules ask `source`.
  crew_name: Text?,
  pub readonly at: Moment,
  pub readonly freshness: Duration,
}

pub Heard is Bytes { crew_name as "by" }

pub fn Heard.from_feed(seen: Observation, at: Moment, freshness: Duration) -> Heard {
  Heard { seen, crew_name: none, at, freshness }
}

pub fn Heard.from_crew(report: Report, at: Moment, freshness: Duration) -> Heard {
  Heard { seen: report.seen, crew_name: report.by, at, freshness }
}

pub fn Heard.source(self) -> Source {
  if @crew_name is none { :feed } else { :crew }
}

// What tells a crew's report from its region's others. The feed's answers have none.
pub fn Heard.crew_report(self) -> (Observation, Text)? { (@seen, try @crew_name) }

pub fn Heard.added_to(self, evidence: Evidence) -> Evidence {
  evidence.after(@seen, @source(), @at, @freshness)
}

pub fn Heard.was_recent(self) -> Bool { region.is_recent(@seen.observed_at, @at, @freshness) }

pub fn Heard.was_confirmation(self) -> Bool { not @seen.power_out and @was_recent() }

// The date of its trouble, unless that's so far ahead that it may yet be moved.
pub fn Heard.believable_trouble(self) -> Moment? {
  if @seen.power_out and @seen.observed_at - @at <= region.max_trouble_lead {
    @seen.observed_at
  } else {
    none
  }
}

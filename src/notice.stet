// The combined notice, as it's sent to the publishing service.
import json { Json }
import ./region { Evidence, Observation, Source, Status }

pub data Notice {
  // Greater for each new notice. The publishing service keeps only the greatest.
  sequence: Int,
  issued_at: Moment,
  status: Status,
  confirmed: Bool,
  regions: List<Entry>,
}

pub Notice is Json

pub data Entry { name: Text, status: Status, confirmed: Bool, as_of: Moment?, source: Source? }

pub Entry is Json { writes_null = true }

// What a region's feed said in one round. `seen` is none if it gave no answer by the deadline.
pub data Answer { region: Text, seen: Observation? }

// Describes a region, given evidence that already includes this round's answer.
pub fn Entry.of(answer: Answer, evidence: Evidence, now: Moment, freshness: Duration) -> Entry {
  claim result.name == answer.region and result.status == evidence.status()
  claim result.confirmed
    == (answer.seen is some(seen)
      and region.is_recent(seen.observed_at, now, freshness)
      and result.status == if seen.power_out { :outage } else { :in_service })

  // A feed can give trouble any date, but the notice has one that any publisher can read. Good
  // service only counts if it's recent.
  claim if result.status == :outage and now >= Moment.epoch() {
    result.as_of is some(at) and Moment.epoch() <= at <= now + 1h
  }

  // region_history says which reports these times come from.
  claim if result.status == :unknown { result.as_of is none and result.source is none }
  claim if result.status == :outage {
    evidence.last_trouble is some(trouble)
      and result.as_of == max(Moment.epoch(), min(trouble, now + 1h))
      and result.source == evidence.trouble_source
  }

  claim if result.status == :in_service {
    result.as_of == evidence.last_healthy and result.source == evidence.healthy_source
  }

  status = evidence.status()
  confirmed = answer.seen is some(seen) and confirms(seen, status, now, freshness)
  as_of = match status {
    :unknown => none
    :outage => evidence.last_trouble.map(at => publishable(at, now))
    :in_service => evidence.last_healthy
  }

  source: Source? = match status {
    :unknown => none
    :outage => evidence.trouble_source
    :in_service => evidence.healthy_source
  }

  Entry { name: answer.region, status, confirmed, as_of, source }
}

fn publishable(trouble: Moment, now: Moment) -> Moment {
  max(Moment.epoch(), min(trouble, now + region.max_trouble_lead))
}

fn confirms(seen: Observation, status: Status, now: Moment, freshness: Duration) -> Bool {
  agrees = match status {
    :unknown => false
    :outage => seen.power_out
    :in_service => not seen.power_out
  }

  agrees and region.is_recent(seen.observed_at, now, freshness)
}

pub fn Notice.of(sequence: Int, issued_at: Moment, take regions: List<Entry>) -> Notice {
  // The headline never sounds better or surer than any one region.
  claim (result.status == :in_service) == result.regions.all(entry => entry.status == :in_service)
  claim (result.status == :outage) == result.regions.any(entry => entry.status == :outage)
  claim result.confirmed == result.regions.all(entry => entry.confirmed)

  confirmed = regions.all(entry => entry.confirmed)
  Notice { sequence, issued_at, status: worst_status(regions), confirmed, regions }
}

fn worst_status(regions: [Entry]) -> Status {
  if regions.any(entry => entry.status == :outage) { return :outage }
  if regions.any(entry => entry.status == :unknown) { :unknown } else { :in_service }
}

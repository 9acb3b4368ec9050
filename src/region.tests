const freshness = 5m

fn at(seconds: Int) -> Moment { Moment.from_seconds(1_800_000_000 + seconds) }

// An observation, and when it was heard.
type Report { seen: Observation, heard: Moment, source: Source = :feed }

fn trouble(observed: Int, heard: Int? = none) -> Report {
  seen = Observation { power_out: true, observed_at: at(observed) }
  Report { seen, heard: at(heard else observed) }
}

fn healthy(observed: Int, heard: Int? = none) -> Report {
  seen = Observation { power_out: false, observed_at: at(observed) }
  Report { seen, heard: at(heard else observed) }
}

fn crew(report: Report) -> Report { Report { ..report, source: :crew } }

fn evidence_after(reports: [Report]) -> Evidence {
  var evidence = Evidence.new()
  for report in reports {
    evidence = evidence.after(report.seen, report.source, report.heard, freshness)
  }

  evidence
}

fn status_after(reports: [Report]) -> Status { evidence_after(reports).status() }

test "a new region is unknown until it has trouble or two healthy observations" {
  expect status_after([]) == :unknown
  expect status_after([healthy(0)]) == :unknown
  expect status_after([healthy(0), healthy(30)]) == :in_service
  expect status_after([trouble(0, heard: 9000)]) == :outage
}

test "restoration takes two healthy observations, in either order" {
  expect status_after([trouble(0), healthy(30)]) == :outage
  expect status_after([trouble(0), healthy(30), healthy(60)]) == :in_service
  expect status_after([trouble(0), healthy(60), healthy(30, heard: 90)]) == :in_service
}

test "the same observation counts once" {
  expect status_after([trouble(0), healthy(30), healthy(30, heard: 60)]) == :outage
}

test "good service from before the trouble, or from the same moment, doesn't count" {
  expect status_after([trouble(50), healthy(10, heard: 60), healthy(20, heard: 90)]) == :outage
  expect status_after([trouble(50), healthy(50, heard: 60), healthy(90)]) == :outage
  expect status_after([healthy(0), healthy(50), trouble(50)]) == :outage
}

test "both observations have to be recent when the second is heard" {
  expect status_after([trouble(0), healthy(30), healthy(330)]) == :in_service
  expect status_after([trouble(0), healthy(30), healthy(331)]) == :outage
  expect status_after([trouble(0), healthy(30), healthy(331), healthy(360)]) == :in_service
  expect status_after([trouble(0), healthy(400), healthy(30, heard: 430)]) == :outage
}

test "new trouble starts the count over, and trouble that was already known doesn't" {
  expect status_after([trouble(0), healthy(30), trouble(60), healthy(90)]) == :outage
  expect status_after([trouble(0), healthy(30), trouble(20, heard: 60), healthy(90)]) == :outage
  expect status_after([trouble(0), healthy(30), trouble(0, heard: 60), healthy(90)]) == :in_service
}

test "older trouble doesn't make room for older good service" {
  expect status_after([
    trouble(50),
    trouble(0, heard: 60),
    healthy(10, heard: 90),
    healthy(20, heard: 120),
  ]) == :outage
}

test "late trouble reopens an outage unless both confirmations came after it" {
  expect status_after([healthy(30), healthy(60), trouble(29, heard: 90)]) == :in_service
  expect status_after([healthy(30), healthy(60), trouble(30, heard: 90)]) == :outage
}

test "good service that's dated in the future doesn't count" {
  expect status_after([trouble(0), healthy(40, heard: 30), healthy(70, heard: 60)]) == :in_service
  expect status_after([trouble(0), healthy(41, heard: 30), healthy(70, heard: 60)]) == :outage
}

test "a feed whose clock runs fast can't clear an outage with its older reports" {
  expect status_after([trouble(120, heard: 0), healthy(60), healthy(90)]) == :outage
}

test "trouble with a mistyped year holds an outage for an hour from the next recent report" {
  mistyped = trouble(2_000_000_000, heard: 0)
  next = each(healthy(30), trouble(30))
  expect status_after([mistyped, next, healthy(3630), healthy(3660)]) == :outage
  expect status_after([mistyped, next, healthy(3631), healthy(3660)]) == :in_service
}

// A round's report, which is `lag` seconds old. The round comes `minutes` after the latest so far,
// or before it if the clock has been set back.
type Round {
  power_out: Bool,
  source: Source,
  lag: Int where 0 <= it <= 400,
  minutes: Int where -5 <= it <= 70,
}

// Only the last date that was moved is recognized, so the clock never goes back far enough to move
// another.
test "once trouble has been moved, fetching it again changes nothing" (rounds: List<Round>) {
  mistyped = trouble(each(2_000_000_000, 400 * 24 * 3600), heard: 0)
  var reports: List<Report> = [mistyped, each(healthy(30), trouble(30), crew(healthy(30)))]
  var clock = 30
  for round in rounds {
    clock += max(round.minutes, 0) * 60
    now = clock + min(round.minutes, 0) * 60
    seen = Observation { power_out: round.power_out, observed_at: at(now - round.lag) }
    reports.push(Report { seen, heard: at(now), source: round.source })
    again = Report { ..mistyped, heard: at(now) }
    expect evidence_after(reports + [again]) == evidence_after(reports)
  }
}

test "trouble that has been moved hides no other, and counts again once it's an hour away" {
  restored = [trouble(9000, heard: 0), healthy(30), healthy(3660), healthy(3690)]
  expect status_after(restored + [trouble(9000, heard: 5399)]) == :in_service
  expect status_after(restored + [trouble(9000, heard: 5400)]) == :outage
  expect status_after(restored + [trouble(each(3700, 8999, 9001), heard: 3720)]) == :outage
}

test "an observation from before the clock was set back doesn't block restoration" {
  expect status_after([trouble(0), healthy(9000), healthy(30), healthy(60)]) == :in_service
}

test "confirmations from before the clock was set back don't outweigh trouble" {
  // Only our clock goes back.
  expect status_after([healthy(9000), healthy(9030), trouble(9060, heard: 0)]) == :outage

  // The feed's clock goes back with ours.
  expect status_after([healthy(9000), healthy(9030), trouble(0)]) == :outage
  expect status_after([trouble(8000), healthy(9000), healthy(9030), trouble(0)]) == :outage
  expect status_after([healthy(9000), healthy(9030), healthy(30), trouble(0, heard: 60)]) == :outage
}

test "trouble that's heard while our clock is slow can't be cleared by older good service" {
  expect status_after([
    trouble(9000, heard: 0),
    healthy(8980, heard: 9030),
    healthy(8990, heard: 9060),
  ]) == :outage
}

test "trouble that's dated hours ahead isn't cleared by good service from just before it" {
  expect status_after([trouble(7200, heard: 0), healthy(7000), healthy(7030)]) == :outage
}

// ## Crews

test "two crew reports restore a region, and so does one with the feed's" {
  expect status_after([trouble(0), crew(healthy(30))]) == :outage
  expect status_after([trouble(0), crew(healthy(30)), crew(healthy(60))]) == :in_service
  expect status_after([trouble(0), crew(healthy(30)), healthy(60)]) == :in_service
  expect status_after([trouble(0), healthy(30), crew(healthy(60))]) == :in_service
}

test "observations of the same moment count once, whoever made them" {
  expect status_after([trouble(0), crew(healthy(30)), each(healthy(30), crew(healthy(30)))])
    == :outage
}

test "a crew's good service counts only if it's recent and later than all trouble" {
  expect status_after([trouble(0), crew(healthy(30, heard: 331)), healthy(331)]) == :outage
  expect status_after([trouble(50), crew(healthy(50)), healthy(60)]) == :outage
}

test "crews can restore a region whose feed mistyped a year and then died" {
  start = [trouble(2_000_000_000, heard: 0), crew(healthy(30))]
  expect status_after(start + [crew(healthy(3630)), crew(healthy(3660))]) == :outage
  expect status_after(start + [crew(healthy(3631)), crew(healthy(3660))]) == :in_service
}

test "the source is whoever made the latest observation, and the feed if both did" {
  (crew_at, expected) = each((29, Source.feed), (30, Source.feed), (31, Source.crew))
  troubles = [trouble(30), crew(trouble(crew_at))]
  expect evidence_after(troubles).trouble_source == expected
  expect evidence_after(troubles.reversed()).trouble_source == expected

  confirmations = [healthy(30), crew(healthy(crew_at))]
  expect evidence_after(confirmations).healthy_source == expected
  expect evidence_after(confirmations.reversed()).healthy_source == expected
}

test "a crew's trouble holds a region, whatever its feed says before or after" {
  expect status_after([crew(trouble(0)), healthy(30), healthy(60)]) == :outage
  expect status_after([healthy(30), healthy(60), crew(trouble(-9000, heard: 60))]) == :outage
  expect status_after([crew(trouble(0)), trouble(30), healthy(60), healthy(90)]) == :outage

  // Its date is older than trouble that has been cleared.
  expect status_after([trouble(10), healthy(30), healthy(60), crew(trouble(0, heard: 90))])
    == :outage
}

test "good service from before or during a hold doesn't count once it's lifted" {
  expect status_after([healthy(30), crew(trouble(0, heard: 30)), crew(healthy(60))]) == :outage
  expect status_after([crew(trouble(0)), healthy(30), healthy(40), crew(healthy(60))]) == :outage
}

test "the report that lifts a hold is the first confirmation, if it's recent" {
  second = each(healthy(400), crew(healthy(400)))
  expect status_after([crew(trouble(0)), crew(healthy(100, heard: 400)), second]) == :in_service
  expect status_after([crew(trouble(0)), crew(healthy(99, heard: 400)), second]) == :outage
}

test "a later report lifts a hold, even if it's stale or the feed has later trouble" {
  (trouble_at, on_at) = each((0, 1), (8990, 8980))
  lifted = [crew(trouble(0)), trouble(trouble_at), crew(healthy(on_at, heard: 9000))]
  expect status_after(lifted + [healthy(9000)]) == :outage
  expect status_after(lifted + [healthy(9000), healthy(9030)]) == :in_service
}

test "a hold goes by the reports' times and not their order, and at equal times out wins" {
  (on_at, is_held) = each((29, true), (30, true), (31, false))
  reports = [crew(trouble(30, heard: 60)), crew(healthy(on_at, heard: 60))]
  expect evidence_after(reports).is_held() == is_held
  expect evidence_after(reports.reversed()).is_held() == is_held
}

test "a crew's trouble that's older than its latest report is like a feed's" {
  start = [crew(healthy(30)), healthy(60)]
  expect status_after(start + [crew(trouble(29, heard: 90))]) == :in_service

  reopened = [crew(healthy(30)), crew(trouble(29, heard: 60)), healthy(60)]
  expect status_after(reopened) == :outage
  expect status_after(reopened + [healthy(90)]) == :in_service
}

test "good service that's heard again after a hold counts then" {
  expect status_after([crew(trouble(0)), healthy(20), crew(healthy(30)), healthy(20, heard: 30)])
    == :in_service
}

import random

fn at(seconds: Int) -> Moment { Moment.from_seconds(1_800_000_000 + seconds) }

// How a story's feed and clock behave. An orderly feed may lag, repeat itself or be silent for
// long, but its dates never go back. A mistyping one is orderly, but often gives one `out` with a
// wrong year. A disorderly one does that too, and has trouble and good service in any order, all
// recent. In a wild story the dates go back, or are hours ahead, and so is the clock.
type Manner = orderly | mistyping | disorderly | wild

const mistyped = Observation { power_out: true, observed_at: at(2_000_000_000) }

// Times are multiples of 10 seconds, so that many are equal.
fn story(edit rng: random.Rng, manner: Manner, size: Int, crew_percent: Int) -> List<Heard> {
  if manner == :disorderly { return disorderly_story(edit rng, size, crew_percent) }

  var history = List<Heard>(), now = 0
  var from_feed = Observation { power_out: true, observed_at: at(-600) }
  for index in 0..size {
    now += if rng.below(8) == 0 { 400 } else { 30 }
    if manner == :wild and rng.below(40) == 0 { now -= 7200 }
    if manner == :mistyping and rng.below(12) == 0 { now += 3000 }

    lag = if rng.below(4) == 0 { rng.below(50) } else { rng.below(6) }
    date = at(now + 10 - lag * 10)
    if rng.below(100) < crew_percent {
      seen = Observation { power_out: rng.below(2) == 0, observed_at: date }
      history.push(Heard.from_crew(Report { region: "a", seen, by: "Unit {index}" }, at(now), 5m))
      continue
    }

    if manner == :wild or date > from_feed.observed_at {
      lead = if manner == :wild and rng.below(20) == 0 { 2h } else { 0s }
      from_feed = Observation { power_out: rng.below(4) == 0, observed_at: date + lead }
    }

    seen = if manner == :mistyping and rng.below(4) == 0 { mistyped } else { from_feed }
    history.push(Heard.from_feed(seen, at(now), 5m))
  }

  history
}

// Trouble tends to be older than the good service around it, so that it matters which came first.
fn disorderly_story(edit rng: random.Rng, size: Int, crew_percent: Int) -> List<Heard> {
  var history = List<Heard>(), now = 3700
  if rng.below(2) == 0 {
    history = [Heard.from_feed(mistyped, at(0), 5m), hearing(false, 0, 0)]
  }

  for index in 0..size {
    now += 10
    is_crew = rng.below(200) < crew_percent
    power_out = rng.below(if is_crew { 4 } else { 2 }) != 0
    lag = rng.below(8) + if power_out and not is_crew { 6 } else { 0 }
    heard = hearing(power_out, now - lag * 10, now, if is_crew { "Unit {index}" } else { none })
    history.push(
      if is_crew or rng.below(10) != 0 { heard } else { Heard.from_feed(mistyped, at(now), 5m) }
    )
  }

  history
}

// Plays a story, and now and then withdraws an `out`. After each withdrawal, `check` gets the
// journal's evidence, and that of a model which forgets nothing and never heard those reports.
fn play(seed: Int, manner: Manner, check: fn(Evidence, Evidence)) {
  var rng = random.new(u64(seed)), journal = Journal.new(Evidence.new()), model = List<Heard>()
  for heard in story(edit rng, manner, 40, 30) {
    before = journal.evidence()
    journal.add(heard)
    model.push(heard)
    if manner == :disorderly {
      expect_no_more_service(journal.evidence(), heard.added_to(before))
    } else {
      expect journal.evidence() == heard.added_to(before)
    }

    outs = model.filter(other => other.source() == :crew and other.seen.power_out)
    if rng.below(5) == 0 and rng.choice(outs) is some(mistake) {
      model.retain(other => other != mistake)
      journal.keep_only(model.filter_map(other => {
        (seen, by) = try other.crew_report()
        Report { region: "a", seen, by }
      }))

      check(journal.evidence(), slow_evidence(model))
    }
  }
}

fn slow_evidence(history: [Heard]) -> Evidence {
  var evidence = Evidence.new()
  for heard in history {
    source: region.Source = if heard.crew_report() is none { :feed } else { :crew }
    evidence = evidence.after(heard.seen, source, heard.at, heard.freshness)
  }

  evidence
}

test "after a withdrawal, a region is just as if the report had never been heard" {
  manner = each(Manner.orderly, Manner.mistyping)
  for seed in 0..2000 {
    play(seed, manner, (found, expected) => {
      expect_same_trouble(found, expected)
      expect found.last_healthy == expected.last_healthy and found.cleared_at == expected.cleared_at
      if found.last_healthy is not none { expect found.healthy_source == expected.healthy_source }
    })
  }
}

// Here the answers that were dropped can leave a region with less good service, but never with
// more.
test "whatever the dates, a withdrawal loses no other trouble or hold, and invents no service" {
  for seed in 0..2000 {
    play(seed, :disorderly, expect_no_more_service)
    play(seed, :wild, (found, expected) => {
      expect_same_trouble(found, expected)
      expect_no_more_service(found, expected)
    })
  }
}

fn expect_no_more_service(found: Evidence, expected: Evidence) {
  if found.cleared_at is some(cleared) {
    expect expected.cleared_at is some(due) and cleared <= due
  }

  // If the good service that moved a mistyped date was dropped, a later answer moves it.
  if found.last_move is some(move) and expected.last_move is some(due) and move.to > due.to {
    expect found.last_trouble == max(move.to, expected.last_trouble else due.to)
    expect found.last_from_crew == expected.last_from_crew
  } else {
    expect_same_trouble(found, expected)
  }
}

fn expect_same_trouble(found: Evidence, expected: Evidence) {
  expect found.last_trouble == expected.last_trouble
  expect found.trouble_source == expected.trouble_source
  expect found.last_from_crew == expected.last_from_crew
}

fn hearing(power_out: Bool, observed: Int, heard: Int, by: Text? = none) -> Heard {
  seen = Observation { power_out, observed_at: at(observed) }
  name = by else return Heard.from_feed(seen, at(heard), 5m)
  Heard.from_crew(Report { region: "a", seen, by: name }, at(heard), 5m)
}

test "a slow feed's answer during a hold still pairs up with good service from before it" {
  var journal = Journal.new(Evidence.new())
  journal.add(hearing(false, 650, 640, "Ann"))
  journal.add(hearing(true, 650, 670, "Bo"))
  for (observed, heard) in [(400, 700), (710, 730), (1110, 1130)] {
    journal.add(hearing(false, observed, heard))
  }

  journal.keep_only([Report { region: "a", seen: hearing(false, 650, 640).seen, by: "Ann" }])
  expect journal.evidence().cleared_at == at(650)
}

test "trouble that's heard during a hold, after the clock is set back, outlasts the withdrawal" {
  var journal = Journal.new(Evidence.new())
  journal.add(hearing(false, 460, 460))
  journal.add(hearing(true, 530, 550, "Ann"))
  journal.add(hearing(false, 580, 580))
  journal.add(hearing(true, 430, 610))
  journal.add(hearing(false, -6630, -6530))
  journal.add(hearing(true, -6510, -6470))
  journal.keep_only([])
  expect journal.evidence().status() == :outage
}

test "the feed's latest trouble is still the source, once a clock that's set back has capped it" {
  var journal = Journal.new(Evidence.new())
  journal.add(hearing(true, 20, 20, "Ann"))
  journal.add(hearing(true, 40, 40, "Bo"))
  journal.add(hearing(true, 10, 60))
  journal.add(hearing(true, 30, 90))
  journal.add(hearing(true, 0, 120))
  journal.add(hearing(false, -7200, -7200))
  journal.keep_only([Report { region: "a", seen: hearing(true, 20, 20).seen, by: "Ann" }])
  expect journal.evidence().trouble_source == :feed
}

test "real trouble between two mistyped dates outlasts a withdrawal" {
  var journal = Journal.new(Evidence.new())
  journal.add(hearing(true, 2_000_000_000, 0))
  journal.add(hearing(true, 0, 10, "Ann"))
  for (observed, heard) in [(1_999_999_999, 20), (30, 30), (4000, 4000), (2_000_000_000, 4030)] {
    journal.add(hearing(true, observed, heard))
  }

  journal.keep_only([])
  expect journal.evidence().last_trouble == at(4000)
}

test "a journal doesn't grow with a feed that takes turns at good service and older trouble" {
  confirmations = [hearing(false, -10, 0), hearing(false, 0, 0)]
  var journal = Journal.new(slow_evidence(confirmations))
  for now in 0..3000 by 10 {
    journal.add(hearing(false, now, now))
    journal.add(hearing(true, now - 30, now))
    expect journal.answers.size <= 12
  }
}

test "a journal doesn't grow with the rounds" {
  var rng = random.new(1), journal = Journal.new(Evidence.new())
  for heard in story(edit rng, each(Manner.all), 50_000, 0) {
    journal.add(heard)
    expect journal.answers.size <= 12 and journal.past.is_empty()
  }
}

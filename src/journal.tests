// Plays random stories on a journal, and on a slow model that keeps every answer. The plain cases
// are in journal/pruning.tests.
import random
import ./samples { at, crew, feed, mistyped, on, out, report }

// ## The stories

// How a story's feed and clock behave. An orderly feed may lag, repeat itself or be silent for
// long, but its dates never go back. A mistyping one is orderly, but often gives one `out` with a
// wrong year. A disorderly one does that too, and has trouble and good service in any order, all
// recent. In a wild story the dates go back, or are hours ahead, and so is the clock.
type Manner = orderly | mistyping | disorderly | wild

// Times are multiples of 10 seconds, so that many are equal.
fn story(edit rng: random.Rng, manner: Manner, size: Int, crew_percent: Int) -> List<Heard> {
  if manner == :disorderly { return disorderly_story(edit rng, size, crew_percent) }

  var history = List<Heard>(), now = 0
  var from_feed = out(-600)
  for index in 0..size {
    now += if rng.below(8) == 0 { 400 } else { 30 }
    if manner == :wild and rng.below(40) == 0 { now -= 7200 }
    if manner == :mistyping and rng.below(12) == 0 { now += 3000 }

    lag = if rng.below(4) == 0 { rng.below(50) } else { rng.below(6) }
    date = now + 10 - lag * 10
    if rng.below(100) < crew_percent {
      seen = if rng.below(2) == 0 { out(date) } else { on(date) }
      history.push(crew(seen, heard: now, by: "Unit {index}"))
      continue
    }

    if manner == :wild or at(date) > from_feed.observed_at {
      lead = if manner == :wild and rng.below(20) == 0 { 7200 } else { 0 }
      from_feed = if rng.below(4) == 0 { out(date + lead) } else { on(date + lead) }
    }

    seen = if manner == :mistyping and rng.below(4) == 0 { mistyped } else { from_feed }
    history.push(feed(seen, heard: now))
  }

  history
}

// Trouble tends to be older than the good service around it, so that it matters which came first.
fn disorderly_story(edit rng: random.Rng, size: Int, crew_percent: Int) -> List<Heard> {
  var history = List<Heard>(), now = 3700
  if rng.below(2) == 0 { history = [feed(mistyped, heard: 0), feed(on(0))] }

  for index in 0..size {
    now += 10
    is_crew = rng.below(200) < crew_percent
    power_out = rng.below(if is_crew { 4 } else { 2 }) != 0
    lag = rng.below(8) + if power_out and not is_crew { 6 } else { 0 }
    seen = if power_out { out(now - lag * 10) } else { on(now - lag * 10) }
    if is_crew {
      history.push(crew(seen, heard: now, by: "Unit {index}"))
    } else {
      history.push(feed(if rng.below(10) == 0 { mistyped } else { seen }, heard: now))
    }
  }

  history
}

// ## The model

// Plays a story, and now and then withdraws an `out`. After each withdrawal, `check` gets the
// journal's evidence, and that of a model which forgets nothing and never heard those reports.
fn play(seed: Int, manner: Manner, check: fn(Evidence, Evidence)) {
  var rng = random.new(u64(seed)), journal = Journal.new(Evidence.new()), model = List<Heard>()
  for heard in story(edit rng, manner, 40, 30) {
    before = journal.evidence()
    journal.add(heard)
    model.push(heard)
    if manner == :disorderly {
      expect_no_more_service(journal.evidence(), heard.added_to(before))
    } else {
      expect journal.evidence() == heard.added_to(before)
    }

    outs = model.filter(other => other.source() == :crew and other.seen.power_out)
    if rng.below(5) == 0 and rng.choice(outs) is some(mistake) {
      model.retain(other => other != mistake)
      journal.keep_only(model.filter_map(other => {
        (seen, by) = try other.crew_report()
        report("a", seen, by)
      }))

      check(journal.evidence(), slow_evidence(model))
    }
  }
}

fn slow_evidence(history: [Heard]) -> Evidence {
  var evidence = Evidence.new()
  for heard in history {
    source: region.Source = if heard.crew_report() is none { :feed } else { :crew }
    evidence = evidence.after(heard.seen, source, heard.at, heard.freshness)
  }

  evidence
}

test "after a withdrawal, a region is just as if the report had never been heard" {
  manner = each(Manner.orderly, Manner.mistyping)
  for seed in 0..2000 {
    play(seed, manner, (found, expected) => {
      expect_same_trouble(found, expected)
      expect found.last_healthy == expected.last_healthy and found.cleared_at == expected.cleared_at
      if found.last_healthy is not none { expect found.healthy_source == expected.healthy_source }
    })
  }
}

// Here the answers that were dropped can leave a region with less good service, but never with
// more.
test "whatever the dates, a withdrawal loses no other trouble or hold, and invents no service" {
  for seed in 0..2000 {
    play(seed, :disorderly, expect_no_more_service)
    play(seed, :wild, (found, expected) => {
      expect_same_trouble(found, expected)
      expect_no_more_service(found, expected)
    })
  }
}

fn expect_no_more_service(found: Evidence, expected: Evidence) {
  if found.cleared_at is some(cleared) {
    expect expected.cleared_at is some(due) and cleared <= due
  }

  // If the good service that moved a mistyped date was dropped, a later answer moves it.
  if found.last_move is some(move) and expected.last_move is some(due) and move.to > due.to {
    expect found.last_trouble == max(move.to, expected.last_trouble else due.to)
    expect found.last_from_crew == expected.last_from_crew
  } else {
    expect_same_trouble(found, expected)
  }
}

fn expect_same_trouble(found: Evidence, expected: Evidence) {
  expect found.last_trouble == expected.last_trouble
  expect found.trouble_source == expected.trouble_source
  expect found.last_from_crew == expected.last_from_crew
}

import ../heard { Heard }
import ../samples { crew, feed, mistyped, on, out }

test "trouble with a mistyped year holds an outage for an hour from the next recent report" {
  first = feed(mistyped, heard: 0)
  next = each(feed(on(30)), feed(out(30)))
  expect status_after([first, next, feed(on(3630)), feed(on(3660))]) == :outage
  expect status_after([first, next, feed(on(3631)), feed(on(3660))]) == :in_service
}

// A round's report, which is `lag` seconds old. The round comes `minutes` after the latest so far,
// or before it if the clock has been set back.
type Round {
  power_out: Bool,
  source: Source,
  lag: Int where 0 <= it <= 400,
  minutes: Int where -5 <= it <= 70,
}

// Only the last date that was moved is recognized, so the clock never goes back far enough to move
// another.
test "once trouble has been moved, fetching it again changes nothing" (rounds: List<Round>) {
  misdated = each(mistyped, out(400 * 24 * 3600))
  var history: List<Heard> = [
    feed(misdated, heard: 0),
    each(feed(on(30)), feed(out(30)), crew(on(30))),
  ]
  var clock = 30
  for round in rounds {
    clock += max(round.minutes, 0) * 60
    now = clock + min(round.minutes, 0) * 60
    seen = if round.power_out { out(now - round.lag) } else { on(now - round.lag) }
    history.push(
      if round.source == :feed { feed(seen, heard: now) } else { crew(seen, heard: now) }
    )
    expect evidence_after(history + [feed(misdated, heard: now)]) == evidence_after(history)
  }
}

test "trouble that has been moved hides no other, and counts again once it's an hour away" {
  restored = [feed(out(9000), heard: 0), feed(on(30)), feed(on(3660)), feed(on(3690))]
  expect status_after(restored + [feed(out(9000), heard: 5399)]) == :in_service
  expect status_after(restored + [feed(out(9000), heard: 5400)]) == :outage
  expect status_after(restored + [feed(out(each(3700, 8999, 9001)), heard: 3720)]) == :outage
}

test "trouble that's heard while our clock is slow can't be cleared by older good service" {
  expect status_after([
    feed(out(9000), heard: 0),
    feed(on(8980), heard: 9030),
    feed(on(8990), heard: 9060),
  ]) == :outage
}

test "trouble that's dated hours ahead isn't cleared by good service from just before it" {
  expect status_after([feed(out(7200), heard: 0), feed(on(7000)), feed(on(7030))]) == :outage
}

test "crews can restore a region whose feed mistyped a year and then died" {
  start = [feed(mistyped, heard: 0), crew(on(30))]
  expect status_after(start + [crew(on(3630)), crew(on(3660))]) == :outage
  expect status_after(start + [crew(on(3631)), crew(on(3660))]) == :in_service
}

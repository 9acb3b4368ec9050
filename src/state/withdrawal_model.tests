// Plays random stories, and compares what each withdrawal leaves with a slow model of its rule.
import random
import ../crew { Report }
import ../notice { Answer, Entry }
import ../region { Observation, Status }
import ../samples { answer, at, missed, on, out, report }
import ../state { State }

// ## The stories

// What reaches the worker in one round.
type Event = answered(Answer) | reported(Report) | withdrawn(Report)

// The feed may lag or repeat itself, but its dates never go back. Times are multiples of 10
// seconds, so that many are equal.
fn story(edit rng: random.Rng) -> List<(Int, Event)> {
  var rounds = List<(Int, Event)>(), outs = List<Report>(), now = 0, feed_at = -600
  var from_feed = out(feed_at)
  for index in 0..30 {
    now += if rng.below(6) == 0 { 400 } else { 30 }
    date = now - 10 * rng.below(if rng.below(4) == 0 { 50 } else { 6 })
    kind = rng.below(10)
    if kind < 2 and not outs.is_empty() {
      rounds.push((now, :withdrawn(outs.remove(rng.below(outs.size)))))
    } else if kind < 5 {
      entered = report("a", if rng.below(3) == 0 { on(date) } else { out(date) }, "Unit {index}")
      if entered.seen.power_out { outs.push(entered) }
      rounds.push((now, :reported(entered)))
    } else {
      if date > feed_at {
        from_feed = if rng.below(5) == 0 { out(date) } else { on(date) }
      }

      feed_at = max(feed_at, date)
      rounds.push((now, :answered(answer("a", from_feed))))
    }
  }

  rounds
}

fn play(edit state: State, seconds: Int, event: Event) -> Entry {
  var given = missed("a")
  match event {
    :answered(next) => given = next
    :reported(entered) => state.take_in([entered], Set.of(["a"]), at(seconds), 5m)
    :withdrawn(entered) => state.withdraw(Set.of([entered]), at(seconds), 5m)
  }

  state.close_round([given], at(seconds), 5m).regions[0]
}

// ## The model

// What a region that isn't in service should show after the last of these rounds, which is a
// withdrawal. `shown` has its status after each of the others.
fn due_after(rounds: [(Int, Event)], shown: [Status]) -> (Status, Moment?) {
  var twin = State.new(), latest: Moment? = none, began = 0
  for index, (seconds, event) in rounds {
    seen = match event {
      :answered(given) => given.seen
      :reported(entered) if not rounds.any(other => other.1 == :withdrawn(entered)) => entered.seen
      else => continue
    }

    _ = play(edit twin, seconds, event)
    if seen is some(trouble) and trouble.power_out {
      is_new = (latest else at(-9000)) < trouble.observed_at
      if is_new { latest = trouble.observed_at }

      // A hold is an outage however old its report is.
      if is_new or event is :reported(_) and not has_crew_on_after(trouble, rounds[..index]) {
        began = index
      }
    }
  }

  without = twin.evidence("a")
  if without.cleared_at is some(first) and at(rounds[rounds.size - 1].0) - first <= 5m {
    return (:in_service, without.last_healthy)
  }

  if latest is none or shown[began..].has(:in_service) {
    (:unknown, none)
  } else {
    (:outage, latest)
  }
}

fn has_crew_on_after(trouble: Observation, rounds: [(Int, Event)]) -> Bool {
  rounds.any(((_, event)) => {
    event is :reported(entered)
      and not entered.seen.power_out
      and entered.seen.observed_at > trouble.observed_at
  })
}

test "a withdrawal leaves the status that the rule for it gives" {
  for seed in 0..1000 {
    var rng = random.new(u64(seed)), state = State.new(), shown = List<Status>()
    rounds = story(edit rng)
    for index, (seconds, event) in rounds {
      entry = play(edit state, seconds, event)
      if event is :withdrawn(_) {
        if shown.last() == :in_service {
          expect entry.status == :in_service
        } else {
          expect (entry.status, entry.as_of) == due_after(rounds[..=index], shown)
        }
      }

      shown.push(entry.status)
    }
  }
}

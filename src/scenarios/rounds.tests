// What a round makes of its feeds, and when.
import server/scenarios { Peers, move_clock, set_peer, start_command, wait, write_file }
import ../samples { on_at, out_at }
import ./rig {
  Services, after_next_round, arguments, regions_file, shown, start_worker, with_services,
}

with scenarios
with Peers = Services {}

// ## Rounds

test "a storm comes and goes" {
  with_services(() => {
    _ = start_worker()
    expect shown() == "north outage, south unknown?"
    expect after_next_round() == "north outage, south in_service"

    Peers.set_reading("north", :on)
    expect after_next_round() == "north outage?, south in_service"
    Peers.set_reading("north", :out)
    expect after_next_round() == "north outage, south in_service"
    Peers.set_reading("north", :on)
    expect after_next_round() == "north outage?, south in_service"
    expect after_next_round() == "north in_service, south in_service"
    expect Peers.received.size == 6
  })
}

test "a feed that repeats one healthy observation never clears its outage" {
  with_services(() => {
    _ = start_worker()
    Peers.set_reading("north", :stuck(on_at(Clock.now())))
    for _ in 0..15 {
      expect after_next_round() == "north outage?, south in_service"
    }
  })
}

test "a feed with a wrong date is unconfirmed, and the log says why" {
  offset = each(-6m, 1m, -24h * 400, 24h * 400)
  with_services(() => {
    misdated = out_at(Clock.now() + offset)
    Peers.set_reading("north", :stuck(misdated))
    worker = start_worker()
    expect shown() == "north outage?, south unknown?"
    expect worker.stderr().contains("the report from north is stale or in the future")
  })
}

test "a feed that hangs or fails keeps its last status, and the notice goes out on time" {
  with_services(() => {
    _ = start_worker()
    set_peer("north", each(:stall, :down, :drop, :status(500), :slow(11s)))
    set_peer("south", :slow(9s))
    wait(25.5s)  // This is half a second past the second round's deadline.
    expect shown() == "north outage?, south in_service"

    set_peer("north", :ok)
    expect after_next_round() == "north outage, south in_service"
  })
}

test "hundreds of hung feeds neither hold up the notice nor keep a later feed waiting" {
  with_services(() => {
    hung: List<(Text, Text)> = List.filled_by(200, number => ("hung {number}", "south"))
    regions = hung + [("north", "north")]
    write_file("regions.json", regions_file(regions))
    set_peer("south", :stall)
    set_peer("north", :slow(9s))
    worker = start_command(arguments)
    wait(10.5s)

    expect shown() == hung.map(((name, _)) => "{name} unknown?, ").join("") + "north outage"
    expect worker.stderr().count("no answer from") == hung.size
  })
}

test "a redirect is a failure, and isn't followed" {
  with_services(() => {
    Peers.set_reading("north", :redirect("/status/moved"))  // The fake rejects a call to this.
    worker = start_worker()
    expect shown() == "north unknown?, south unknown?"
    expect worker.stderr().contains("no answer from north")
  })
}

test "a feed that recovers before the deadline is confirmed in that round" {
  with_services(() => {
    set_peer("north", each(:down, :status(503)))
    _ = start_command(arguments)
    wait(5s)
    set_peer("north", :ok)
    wait(5s)
    expect shown() == "north outage, south unknown?"
  })
}

// ## Time

test "--freshness decides whether an observation confirms a status" {
  freshness = each(1m, 20m)
  (margin, expected) = each((1s, "north outage"), (-1s, "north outage?"))
  with_services(() => {
    observed_at = Clock.now() - freshness + margin
    Peers.set_reading("north", :stuck(out_at(observed_at)))
    worker = start_command("{arguments} --freshness {freshness}")
    wait(15s)
    expect shown() == "{expected}, south unknown?"
    expect worker.stderr().contains("stale") == (margin < 0s)
  })
}

test "--freshness decides whether two observations restore service" {
  freshness = each(1m, 20m)
  (margin, expected) = each((1s, "north in_service"), (-1s, "north outage?"))
  with_services(() => {
    third_round = Clock.now() + 60s
    trouble = out_at(Clock.now() - 1h)
    Peers.set_reading("north", :stuck(trouble))
    _ = start_command("{arguments} --freshness {freshness}")
    wait(15s)

    Peers.set_reading("north", :stuck(on_at(third_round - freshness + margin)))
    expect after_next_round() == "north outage?, south in_service"
    Peers.set_reading("north", :on)
    expect after_next_round() == "{expected}, south in_service"
  })
}

test "an observation that goes stale while the round waits for a hung feed restores nothing" {
  (margin, expected) = each((1s, "north in_service"), (-1s, "north outage?"))
  with_services(() => {
    third_round_closes = Clock.now() + 70s
    trouble = out_at(Clock.now() - 1h)
    Peers.set_reading("north", :stuck(trouble))
    set_peer("south", :stall)
    _ = start_worker()

    Peers.set_reading("north", :stuck(on_at(third_round_closes - 5m + margin)))
    expect after_next_round() == "north outage?, south unknown?"
    Peers.set_reading("north", :on)
    expect after_next_round() == "{expected}, south unknown?"
  })
}

test "an outage is published after the worker's clock is set back" {
  with_services(() => {
    Peers.set_reading("north", :on)
    _ = start_worker()
    expect after_next_round() == "north in_service, south in_service"

    Peers.set_reading("north", :stuck(out_at(Clock.now())))
    move_clock(-2h)
    expect after_next_round().starts_with("north outage?,")
  })
}

test "rounds start at each --interval, and close at --deadline" {
  (interval, deadline) = each((7s, 3s), (50s, 25s))
  with_services(() => {
    set_peer("south", :stall)
    set_peer("north", :slow(deadline - 1s))
    started = Clock.now()
    _ = start_command("{arguments} --interval {interval} --deadline {deadline}")
    wait(interval * 3)

    expect Peers.received.size == 3 and shown() == "north outage, south unknown?"
    for round, sent in Peers.received {
      expect 0s <= sent.issued_at - (started + interval * round + deadline) < 500ms
    }
  })
}

test "the publisher has --deadline too" {
  deadline = each(3s, 15s)
  with_services(() => {
    set_peer("publisher", :stall)
    worker = start_command("{arguments} --deadline {deadline}")
    wait(deadline - 500ms)
    expect worker.stderr() == ""
    wait(1s)
    expect worker.stderr().contains("may not have been published")
  })
}

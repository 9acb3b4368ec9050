// Crew reports beside a running worker.
import time
import server/scenarios {
  Peers, checkpoint, power_loss, read_file_bytes, remove_file, run_command, set_disk_fault,
  set_peer, start_command, wait, write_file,
}
import ../samples { out_at }
import ./rig {
  Services, after_next_round, arguments, marks, regions_file, report_command, shown, start_worker,
  tell_desk, with_services,
}

with scenarios
with Peers = Services {}

test "crews take a region whose feed has died through an outage" {
  with_services(() => {
    since = checkpoint()
    set_peer("south", :stall)
    _ = start_worker()
    tell_desk("south", "out")
    expect after_next_round() == "north outage, south outage?"
    tell_desk("south", "on")
    expect after_next_round() == "north outage, south outage?"
    expect after_next_round() == "north outage, south outage?"
    tell_desk("south", "on")
    expect after_next_round() == "north outage, south in_service?"

    sent = since.outgoing_calls("PUT /notice")
    expect sent.count(call => call.contains(`"source":"crew"`)) == 4
    expect not sent.any(call => call.contains("Marisol"))
  })
}

test "a report that's made while a round waits for its feeds is in that round's notice" {
  with_services(() => {
    set_peer("south", :stall)
    _ = start_command(arguments)
    wait(9s)
    tell_desk("south", "out")
    wait(1.5s)
    expect shown() == "north outage, south outage?"
  })
}

test "a healthy feed doesn't clear a hold, even after a power cut" {
  with_services(() => {
    _ = start_worker()
    expect after_next_round() == "north outage, south in_service"
    tell_desk("south", "out")
    for _ in 0..3 { expect after_next_round() == "north outage, south outage?" }

    power_loss()
    _ = start_worker()
    for _ in 0..3 { expect after_next_round() == "north outage, south outage?" }

    tell_desk("south", "on")
    expect after_next_round() == "north outage, south in_service"
  })
}

test "crews restore a region whose feed repeats a mistyped year, and a restart doesn't undo that" {
  observed_at = time.parse("2072-01-06T15:00:00Z") else panic("this is RFC 3339")
  with_services(() => {
    Peers.set_reading("north", :stuck(out_at(observed_at)))
    worker = start_worker()
    tell_desk("north", "on")
    wait(61m)
    for expected in ["outage?", "in_service?", "in_service?"] {
      tell_desk("north", "on")
      expect after_next_round() == "north {expected}, south in_service"
    }

    worker.signal(:kill)
    _ = start_worker()
    expect shown() == "north in_service?, south in_service"
    Peers.set_reading("north", :out)
    expect after_next_round() == "north outage, south in_service"
  })
}

test "a worker that can't read the reports logs that, keeps its holds and publishes" {
  with_services(() => {
    worker = start_worker()
    tell_desk("south", "out")
    expect after_next_round() == "north outage, south outage?"
    tell_desk("south", "on")
    whole = read_file_bytes("saved/reports") else panic("reports were recorded")
    write_file("saved/reports", "damaged")
    for _ in 0..2 { expect after_next_round() == "north outage, south outage?" }
    expect worker.stderr().count("can't read the crew reports") == 2 and Peers.received.size == 4

    worker.signal(:kill)
    _ = start_worker()
    expect shown() == "north outage, south outage?" and Peers.received.size == 5

    write_file("saved/reports", whole)
    expect after_next_round() == "north outage, south in_service"
  })
}

test "a hold outlasts the loss of either file, and the next report is still taken in" {
  lost = each("saved/state", "saved/reports")
  with_services(() => {
    first = start_worker()
    tell_desk("south", "out")
    wait(30s)
    first.signal(:kill)
    remove_file(lost)

    _ = start_worker()
    expect after_next_round() == "north outage, south outage?"
    tell_desk("south", "on")
    expect after_next_round() == "north outage, south in_service"
  })
}

test "the latest report holds its region, and at equal times out and then the lower number" {
  takes_each_at_once = each(false, true)
  with_services(() => {
    worker = start_worker()
    at = Clock.now()
    told = [("on", at, "Ann"), ("out", at, "Bo"), ("out", at, "Cy"), ("out", at - 1s, "Di")]
    for (word, seen_at, by) in told {
      expect run_command(report_command("south", word, seen_at, by)).exit_code == 0
      if takes_each_at_once { wait(30s) }
    }

    wait(30s)
    tell_desk("north", "out")
    expect marks() == "- holding - - waiting"
    wait(30s)
    tell_desk("south", "on")
    expect marks() == "- holding - - holding waiting"
    wait(30s)
    worker.signal(:kill)
    expect marks() == "- - - - holding -"
  })
}

test "a report waits until a worker that lists its region has started" {
  with_services(() => {
    first = start_worker()
    write_file("regions.json", regions_file([("north", "north"), ("east", "south")]))
    tell_desk("east", "out")
    tell_desk("north", "out")
    expect after_next_round() == "north outage, south in_service" and marks() == "waiting holding"

    first.signal(:kill)
    _ = start_worker()
    expect shown() == "north outage, east outage?" and marks() == "holding holding"
  })
}

test "a report is waiting until the round that took it in has been saved" {
  is_killed = each(false, true)
  with_services(() => {
    worker = start_worker()
    tell_desk("south", "out")
    set_disk_fault(:full)
    wait(30s)
    set_disk_fault(:ok)
    expect marks() == "waiting" and Peers.received.size == 1

    if is_killed {
      worker.signal(:kill)
      _ = start_worker()
    }

    expect after_next_round() == "north outage, south outage?" and marks() == "holding"
  })
}

test "a round that's stopped takes the reports in too" {
  with_services(() => {
    set_peer("south", :stall)
    worker = start_command(arguments)
    wait(2s)
    tell_desk("south", "out")
    worker.signal(:term)
    expect worker.wait_for_exit(200ms) == 0 and worker.stderr() == "" and marks() == "holding"
  })
}

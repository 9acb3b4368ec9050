// Withdrawals beside a running worker.
import server/scenarios {
  PeerResponse, Peers, power_loss, remove_file, run_command, set_disk_fault, set_peer, wait,
  write_file,
}
import ./rig {
  Services, after_next_round, marks, report_command, shown, start_worker, tell_desk, with_services,
}

with scenarios
with Peers = Services {}

fn withdraw(number: Int) { expect run_command("withdraw saved {number}").exit_code == 0 }

test "the round after a withdrawal is back to what the feed shows, unless that has gone stale" {
  (response, hold, south) = each(
    (PeerResponse.ok, 10m, "in_service"),
    (PeerResponse.down, 3m, "in_service?"),
    (PeerResponse.down, 10m, "unknown?"),
  )
  is_restarted = each(false, true)
  with_services(() => {
    _ = start_worker()
    expect after_next_round() == "north outage, south in_service"
    set_peer("south", response)
    tell_desk("south", "out")
    tell_desk("north", "out")
    wait(hold)
    expect shown() == "north outage, south outage?"

    withdraw(1)
    expect marks() == "withdrawn holding"
    if is_restarted {
      power_loss()
      _ = start_worker()
    } else {
      wait(30s)
    }

    expect shown() == "north outage, south {south}" and marks() == "withdrawn holding"
  })
}

test "a withdrawal doesn't let good service that has gone stale clear the feed's outage" {
  is_restarted = each(false, true)
  with_services(() => {
    worker = start_worker()
    outage = Peers.shown?.regions.first()?.as_of
    tell_desk("north", "out")
    Peers.set_reading("north", :on)
    wait(60s)
    set_peer("north", :down)
    wait(6m)

    withdraw(1)
    if is_restarted {
      worker.signal(:kill)
      _ = start_worker()
    }

    expect after_next_round() == "north outage?, south in_service"
    expect Peers.shown?.regions.first()?.as_of == outage

    set_peer("north", :ok)
    expect after_next_round() == "north outage?, south in_service"
    expect after_next_round() == "north in_service, south in_service"
  })
}

test "a report that's withdrawn while it waits affects no notice, even if it's entered again" {
  is_taken_but_unsaved = each(false, true)
  with_services(() => {
    _ = start_worker()
    expect after_next_round() == "north outage, south in_service"
    set_peer("south", :down)
    mistake = report_command("south", "out", Clock.now())
    expect run_command(mistake).exit_code == 0
    if is_taken_but_unsaved {
      set_disk_fault(:full)
      wait(30s)
      set_disk_fault(:ok)
    }

    expect marks() == "waiting"
    withdraw(1)
    expect after_next_round() == "north outage, south in_service?"
    expect run_command(mistake).exit_code == 0
    expect after_next_round() == "north outage, south in_service?" and marks() == "withdrawn"
  })
}

test "a region is held until the last of its outs is withdrawn" {
  with_services(() => {
    _ = start_worker()
    at = Clock.now()
    for (seen_at, by) in [(at - 1s, "Ann"), (at, "Bo"), (at, "Cy")] {
      expect run_command(report_command("south", "out", seen_at, by)).exit_code == 0
    }

    expect after_next_round() == "north outage, south outage?" and marks() == "- holding -"
    withdraw(2)
    expect after_next_round() == "north outage, south outage?" and marks() == "- withdrawn holding"
    withdraw(3)
    expect after_next_round() == "north outage, south outage?"
    expect marks() == "holding withdrawn withdrawn"
    withdraw(1)
    expect after_next_round() == "north outage, south in_service"
  })
}

test "a withdrawal outlasts the loss of either file, or damage to the reports" {
  lost: Str? = each("saved/state", "saved/reports", none)
  with_services(() => {
    first = start_worker()
    tell_desk("south", "out")
    wait(30s)
    withdraw(1)
    wait(30s)
    first.signal(:kill)
    if lost is some(file) { remove_file(file) } else { write_file("saved/reports", "damaged") }

    _ = start_worker()
    expect after_next_round() == "north outage, south in_service"
  })
}

test "a withdrawal leaves the hold of a report whose file was lost" {
  with_services(() => {
    _ = start_worker()
    tell_desk("south", "out")
    wait(30s)
    remove_file("saved/reports")
    tell_desk("south", "out")
    wait(30s)
    withdraw(1)
    for _ in 0..3 { expect after_next_round() == "north outage, south outage?" }
  })
}

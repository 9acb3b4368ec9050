// The rules that have to hold through kills, power cuts, disk faults and lost or late calls.
import sim
import tasks
import server/scenarios { HostProcess, Peers, power_loss, run_command, start_command, wait }
import ../samples { on_at, out_at }
import ./rig {
  Services, after_next_round, arguments, marks, report_command, shown, start_worker, tell_desk,
  with_services,
}

with scenarios
with Peers = Services {}

// The feed reports trouble, and from then on only good service from just before it, as a replica
// that has fallen behind would. Meanwhile the worker is killed and started again.
fn play_lagging_feed(running: HostProcess) {
  trouble_at = Clock.now()
  Peers.set_reading("north", :stuck(out_at(trouble_at)))
  wait(30s)
  running.signal(:kill)

  for age in [2s, 1s] {
    earlier = on_at(trouble_at - age)
    Peers.set_reading("north", :stuck(earlier))
    worker = start_worker()
    wait(30s)
    worker.signal(:kill)
  }
}

test "whatever fails, old good service never takes back a published outage" {
  set_time_limit(120s)
  with_services(() => {
    Peers.set_reading("north", :on)
    first = start_worker()
    expect after_next_round() == "north in_service, south in_service"

    simulate(() => play_lagging_feed(first))

    last = start_worker()
    _ = after_next_round()
    expect last.exit_code() is none

    north = Peers.received.sorted_by(sent => sent.sequence).map(sent => sent.regions[0].status)
    if north.find(:outage) is some(began) { expect north[began..].all(status => status == :outage) }

    // Once the faults are over, the notice is current again.
    Peers.set_reading("north", :on)
    wait(60s)
    expect shown() == "north in_service, south in_service"
  })
}

test "whatever fails, no printed report is lost, and the feed never clears its hold" {
  set_time_limit(120s)
  with_services(() => {
    first = start_worker()
    expect after_next_round() == "north outage, south in_service"

    at = Clock.now()
    runs = simulate(() => {
      wait(15s)  // The commands run at once, just as a round begins.
      finished =
        tasks.map(["Ann", "Bo", "Ann"], by => run_command(report_command("south", "out", at, by)))
      wait(45s)
      finished
    })

    first.signal(:kill)
    power_loss()
    _ = start_worker()
    wait(60s)

    listed = run_command("reports saved").stdout
    for run in runs {
      expect listed.contains(run.stdout.trim_end()) and (run.exit_code != 0 or run.stdout != "")
    }

    expect listed.count("Ann") <= 1 and listed.count("Bo") <= 1
    if listed != "" {
      expect marks() is "holding" | "holding -" and shown() == "north outage, south outage?"
    }

    south = Peers.received.sorted_by(sent => sent.sequence).map(sent => sent.regions[1].status)
    if south.find(:outage) is some(began) { expect south[began..].all(status => status == :outage) }
  })
}

test "whatever fails, no printed withdrawal is lost, and none lifts another report's hold" {
  set_time_limit(120s)
  with_services(() => {
    Peers.set_reading("north", :on)
    first = start_worker()
    for region in ["south", "north", "north"] { tell_desk(region, "out") }
    expect after_next_round() == "north outage?, south outage?"

    runs = simulate(() => {
      wait(15s)  // The commands run at once, just as a round begins.
      finished = tasks.map([1, 3, 1], number => run_command("withdraw saved {number}"))
      wait(45s)
      finished
    })

    first.signal(:kill)
    power_loss()
    _ = start_worker()
    wait(60s)

    listed = run_command("reports saved").stdout
    for run in runs {
      expect listed.contains(run.stdout) and (run.exit_code != 0 or run.stdout != "")
    }

    south = if marks().starts_with("withdrawn") { "in_service" } else { "outage?" }
    expect shown() == "north outage?, south {south}"

    notices = Peers.received.sorted_by(sent => sent.sequence)
    expect notices[1..].all(sent => sent.regions[0].status == :outage)
    if notices.find_where(sent => sent.regions[1].status == :in_service) is some(ended) {
      expect notices[ended..].all(sent => sent.regions[1].status == :in_service)
    }
  })
}

test "a report isn't taken in again after a power cut" {
  with_services(() => {
    _ = start_worker()
    trouble = out_at(Clock.now() - 1s)
    tell_desk("north", "on")
    Peers.set_reading("north", :stuck(trouble))  // This is heard after the report, and undoes it.
    wait(30s)
    power_loss()

    Peers.set_reading("north", :on)
    _ = start_worker()
    expect shown() == "north outage?, south in_service"
  })
}

test "a command that's frozen at any step holds up neither a notice nor a stop" {
  operation = each(1..=40)
  kind = each("report", "withdraw", "reports")
  with_services(() => {
    start_worker().signal(:kill)
    tell_desk("south", "out")
    if kind == "withdraw" { tell_desk("north", "out") }
    command: Text = match kind {
      "report" => report_command("north", "out", Clock.now())
      "withdraw" => "withdraw saved 2"
      else => "reports saved"
    }

    (run, frozen) = sim.pause_at_file_operation(
      operation,
      1m,
      () => run_command(command),
      _ => {
        worker = start_command(arguments)
        wait(1s)
        expect shown() == "north outage, south outage?"
        worker.signal(:term)
        expect worker.wait_for_exit(200ms) == 0
      },
    )

    expect run.exit_code == 0
    if operation == 40 { expect frozen is none }  // So no operation was left out.
  })
}

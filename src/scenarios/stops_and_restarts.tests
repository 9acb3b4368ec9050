// Stopping the worker, and what it remembers when it starts again.
import unix
import server/scenarios {
  PeerResponse, Peers, checkpoint, move_clock, power_loss, read_file, remove_file, run_command,
  set_disk_fault, set_peer, start_command, wait, write_file,
}
import ../samples { on_at }
import ./rig { Services, after_next_round, arguments, shown, start_worker, with_services }

with scenarios
with Peers = Services {}

// ## Stopping

test "a signal stops the worker at once, whatever it's waiting for" {
  signal = each(unix.SignalKind.term, unix.SignalKind.int)
  (peer, response) = each(
    ("north", PeerResponse.ok),
    ("north", PeerResponse.stall),
    ("north", PeerResponse.status(503)),
    ("publisher", PeerResponse.stall),
    ("publisher", PeerResponse.status(503)),
  )
  with_services(() => {
    set_peer(peer, response)
    worker = start_command(arguments)
    wait(2s)

    since = checkpoint()
    worker.signal(signal)
    expect worker.wait_for_exit(200ms) == 0
    expect since.outgoing_calls("").is_empty()
  })
}

test "a round that's stopped isn't published, but its trouble is remembered" {
  with_services(() => {
    set_peer("south", :stall)
    worker = start_command(arguments)
    wait(2s)
    worker.signal(:term)
    expect worker.wait_for_exit(200ms) == 0 and shown() == "nothing"
    expect worker.stderr() == ""  // A feed isn't blamed for a call that we canceled.

    set_peer("north", :down)
    _ = start_worker()
    expect shown() == "north outage?, south unknown?"
  })
}

test "a save that hangs holds up a stop for only 3 seconds" {
  with_services(() => {
    set_peer("south", :stall)
    worker = start_command(arguments)
    wait(2s)
    set_disk_fault(:slow(1m))
    worker.signal(:term)
    expect worker.wait_for_exit(2.9s) is none
    expect worker.wait_for_exit(200ms) == 143 and shown() == "nothing"
  })
}

// ## Restarting

test "after a power cut, old good service still doesn't clear an outage" {
  with_services(() => {
    before_trouble = Clock.now() - 1m
    _ = start_worker()
    power_loss()

    Peers.set_reading("north", :stuck(on_at(before_trouble)))
    _ = start_worker()
    expect shown() == "north outage?, south in_service"
    Peers.set_reading("north", :stuck(on_at(before_trouble + 1s)))
    expect after_next_round() == "north outage?, south in_service"
  })
}

test "a restart with the clock set back still numbers its notices upward" {
  with_services(() => {
    start_worker().signal(:kill)
    move_clock(-1h)
    _ = start_worker()
    expect Peers.received.size == 2 and Peers.received[1].sequence > Peers.received[0].sequence
  })
}

test "a worker that has lost its state can publish, and claims no good service" {
  with_services(() => {
    start_worker().signal(:kill)
    remove_file("saved/state")
    Peers.set_reading("north", :on)
    _ = start_worker()
    expect shown() == "north unknown?, south unknown?"
  })
}

test "nothing is published while the state can't be saved, and trouble isn't forgotten" {
  with_services(() => {
    Peers.set_reading("north", :on)
    worker = start_worker()
    set_disk_fault(:full)
    Peers.set_reading("north", :out)
    wait(30s)
    expect Peers.received.size == 1 and worker.stderr().contains("can't save the state")

    set_disk_fault(:ok)
    Peers.set_reading("north", :on)
    expect after_next_round() == "north outage?, south in_service"
  })
}

test "a damaged state is reported, and left as it is" {
  damaged = each("", "not a state")
  with_services(() => {
    start_worker().signal(:kill)
    write_file("saved/state", damaged)
    run = run_command(arguments)
    expect run.exit_code == 1 and run.stderr.contains("damaged")
    expect read_file("saved/state") == damaged
  })
}

test "of two workers that start at once on one folder, only one runs" {
  with_services(() => {
    workers = [start_command(arguments), start_command(arguments)]
    wait(15s)
    refused = workers.filter(worker => worker.exit_code() is not none)
    expect refused.size == 1 and refused[0].exit_code() == 1
    expect refused[0].stderr().contains("another worker") and Peers.received.size == 1
  })
}

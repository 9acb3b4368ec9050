// A publisher that's away, slow or late.
import server/scenarios { Peers, checkpoint, set_peer, start_command, wait }
import ./rig { Services, after_next_round, arguments, shown, start_worker, with_services }

with scenarios
with Peers = Services {}

test "polling goes on while the publisher is away" {
  with_services(() => {
    set_peer("publisher", each(:stall, :down, :status(401)))
    worker = start_worker()
    expect after_next_round() == "nothing"
    expect worker.stderr().contains("may not have been published")

    set_peer("publisher", :ok)
    expect after_next_round() == "north outage, south in_service"
  })
}

test "a publisher that keeps failing is still retried in every round" {
  with_services(() => {
    set_peer("publisher", :status(each(429, 503)))
    _ = start_command("{arguments} --interval 600ms --deadline 300ms")
    wait(29.9s)  // A budget for retries would have run out by now.
    for _ in 0..20 {
      since = checkpoint()
      wait(600ms)
      expect since.outgoing_calls("PUT /notice").size >= 2
    }
  })
}

test "a slow publisher is left to answer until the deadline" {
  with_services(() => {
    set_peer("publisher", :slow(14s))
    worker = start_command("{arguments} --deadline 15s")
    wait(29s)
    expect Peers.received.size == 1 and worker.stderr().starts_with("published notice")
  })
}

test "retries that arrive after a newer notice don't replace it" {
  with_services(() => {
    set_peer("publisher", :late(40s))
    _ = start_worker()
    set_peer("publisher", :ok)
    wait(40s)

    last = Peers.received.last() else panic("notices arrived")
    expect last.sequence < Peers.received[0].sequence
    expect shown() == "north outage, south in_service"
  })
}

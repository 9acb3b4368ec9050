#!/usr/bin/env python3
# Runs the built worker behind a firewall that silently forgets idle connections, but passes new
# ones. The feed and the publisher have to be reached in every round.
import rig

INTERVAL, DEADLINE = 3, 1
IDLE_LIMIT = 2
ROUNDS = 8


class BehindFirewall(rig.Service):
    async def on_call(self, call):
        if call.idle_seconds > IDLE_LIMIT:
            await call.hang()
        return await super().on_call(call)


# With one port, they could share a connection.
feed, publisher = BehindFirewall(rig.PORT), BehindFirewall(rig.PORT + 1)
with rig.running_worker(feed.feeds(["north"]), publisher, DEADLINE, INTERVAL):
    received = [publisher.notices.get(timeout=30) for _ in range(ROUNDS)]

# A notice's number is its time in milliseconds.
gaps = [(b["sequence"] - a["sequence"]) / 1000 for a, b in zip(received, received[1:])]
assert max(gaps) < INTERVAL * 1.5, f"a notice was lost: they came {gaps} seconds apart"
assert all(notice["confirmed"] for notice in received), "the feed missed a round"

#!/usr/bin/env python3
# Runs the built worker over real sockets and in real time, with 500 regions. One feed hangs, one
# drips its answer, one sends a body with no end, and the rest report an outage and then recover.
import asyncio
import threading

import rig

INTERVAL, DEADLINE = 6, 3
BROKEN = ["hung", "dripping", "endless"]
WORKING = [f"region-{number}" for number in range(497)]

feed_is_hanging = threading.Event()
call_was_canceled = threading.Event()


class Storm(rig.Service):
    power_out = True

    async def on_feed(self, call):
        if call.path == "/hung":
            await hang(call)
        elif call.path == "/dripping":
            await send_forever(call, b" ", pause=0.2)
        elif call.path == "/endless":
            await send_forever(call, b" " * 65536, pause=0)
        return rig.observation(self.power_out)


async def hang(call):
    call_was_canceled.clear()
    feed_is_hanging.set()
    try:
        await call.hang()
    finally:
        call_was_canceled.set()


async def send_forever(call, piece, pause):
    call.writer.write(b"HTTP/1.0 200 OK\r\n\r\n")
    while True:
        call.writer.write(piece)
        await call.writer.drain()
        await asyncio.sleep(pause)


def expect_notice(within, status, confirmed):
    notice = service.notices.get(timeout=within)
    found = rig.entries(notice, "name", "status", "confirmed")
    expected = [(name, "unknown", False) for name in BROKEN]
    expected += [(name, status, confirmed) for name in WORKING]
    assert found == expected, set(found) ^ set(expected)
    return notice["sequence"]


service = Storm()
feeds = service.feeds(BROKEN + WORKING)
with rig.running_worker(feeds, service, DEADLINE, INTERVAL):
    first = expect_notice(DEADLINE + 2, "outage", True)

# The outage outlasts that worker's kill, and then takes two healthy observations to clear.
service.power_out = False
with rig.running_worker(feeds, service, DEADLINE, INTERVAL) as worker:
    second = expect_notice(DEADLINE + 2, "outage", False)
    third = expect_notice(INTERVAL + 2, "in_service", True)
    assert first < second < third

    # A stop in the middle of a round doesn't wait for the deadline.
    feed_is_hanging.clear()
    assert feed_is_hanging.wait(INTERVAL)
    rig.expect_prompt_stop(worker)
    assert call_was_canceled.wait(1) and service.notices.empty()

#!/usr/bin/env python3
# Runs the built worker with hundreds of feeds that are all broken in the same way, as they would be
# behind one gateway. They mustn't delay the notice or a stop, or keep the other feeds from it.
import contextlib
import gzip
import re
import socket
import subprocess
import time

import rig

DEADLINE = 4
SLACK = 1  # for dropping the calls, saving and sending
BROKEN = [f"broken-{number}" for number in range(300)]
WORKING = [f"working-{number}" for number in range(20)]
SILENT_PORT, NO_HANDSHAKE_PORT = rig.PORT + 1, rig.PORT + 2


# About `size` bytes of JSON that's slow to read and has no observation, in a thousandth of that.
def zipped(size):
    body = b'{"crews":[' + b"[]," * (size // 3) + b"[]]}"
    return rig.reply(gzip.compress(body), b"content-encoding: gzip\r\n")


REPLIES = {
    "/zipped-large": zipped(16_000_000),
    "/zipped-within-limit": zipped(65_000),
    "/long-head": rig.reply(b"", b"a: b\r\n" * 40_000),
}


class Gateway(rig.Service):
    round_began = None

    async def on_feed(self, call):
        self.round_began = self.round_began or time.monotonic()
        if call.path in REPLIES:
            return REPLIES[call.path]

        # A working feed needs a new connection once the broken ones have had time to take theirs.
        if time.monotonic() - self.round_began < 1:
            return rig.reply(b"", b"retry-after: 2\r\nconnection: close\r\n", b"503 Busy")
        return rig.observation(power_out=True)


# A port that never answers an attempt to connect, since its queue is full.
@contextlib.contextmanager
def silent_port(host, family):
    with socket.create_server((host, SILENT_PORT), family=family, backlog=0):
        with socket.create_connection((host, SILENT_PORT)):
            yield


def has_ipv6():
    with contextlib.suppress(OSError), socket.create_server(("::1", 0), family=socket.AF_INET6):
        return True
    return False


# The worker gets just as many open files as it asks for.
def running_worker(broken_url, deadline=DEADLINE, log=subprocess.DEVNULL):
    print(broken_url, flush=True)
    service.round_began = None
    service.forget_notices()
    feeds = dict.fromkeys(BROKEN, broken_url) | service.feeds(WORKING)
    with rig.running_worker(feeds, service, deadline, open_files=100, log=subprocess.PIPE) as first:
        _, refusal = first.communicate(timeout=30)
    needed = int(re.search(rb"need (\d+) open files", refusal)[1])
    return rig.running_worker(feeds, service, deadline, open_files=needed, log=log)


def expect_no_harm(broken_url):
    with running_worker(broken_url) as worker:
        notice = service.notices.get(timeout=10)
        took = time.monotonic() - service.round_began
        assert took <= DEADLINE + SLACK, f"the notice came {took:.1f} s after its round began"

        confirmed = [entry["name"] for entry in notice["regions"] if entry["confirmed"]]
        assert confirmed == WORKING, f"{len(confirmed)} of {len(WORKING)} working feeds were heard"
        rig.expect_prompt_stop(worker)


service = Gateway()
for path in REPLIES:
    expect_no_harm(service.url + path)

# Nobody reads the log, and each round adds a line for every broken feed. Its pipe soon fills.
with running_worker(f"{service.url}/zipped-large", deadline=0.5, log=subprocess.PIPE) as worker:
    for _ in range(8):
        service.notices.get(timeout=5)
    rig.expect_prompt_stop(worker)

# A call can hang at each of its stages. many_feeds.py has those that wait for a reply.
with silent_port("127.0.0.1", socket.AF_INET):
    expect_no_harm(f"http://127.0.0.1:{SILENT_PORT}")
with socket.create_server(("127.0.0.1", NO_HANDSHAKE_PORT), backlog=1024):
    expect_no_harm(f"https://127.0.0.1:{NO_HANDSHAKE_PORT}")

if not has_ipv6():
    rig.skip("its last case needs IPv6 on loopback")

# This name has both addresses.
with silent_port("127.0.0.1", socket.AF_INET), silent_port("::1", socket.AF_INET6):
    expect_no_harm(f"http://feed.localhost:{SILENT_PORT}")

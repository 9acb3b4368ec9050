#!/usr/bin/env python3
# Runs the built worker with hundreds of feeds that are all broken in the same way, as they would be
# behind one gateway. They mustn't delay the notice or a stop, or keep the other feeds from it.
import asyncio
import contextlib
import datetime
import gzip
import json
import os
import pathlib
import re
import socket
import subprocess
import time

DEADLINE = 4
SLACK = 1  # for dropping the calls, saving and sending
BROKEN = [f"broken-{number}" for number in range(300)]
WORKING = [f"working-{number}" for number in range(20)]

PORT = int(os.environ["PORT"])
URL = f"http://127.0.0.1:{PORT}"


def response(body, headers=b"", status=b"200 OK"):
    return b"HTTP/1.1 %s\r\n%scontent-length: %d\r\n\r\n%s" % (status, headers, len(body), body)


# About `size` bytes of JSON that's slow to read and has no observation, in a thousandth of that.
def zipped(size):
    body = b'{"crews":[' + b"[]," * (size // 3) + b"[]]}"
    return response(gzip.compress(body), b"content-encoding: gzip\r\n")


REPLIES = {
    "/zipped-large": zipped(16_000_000),
    "/zipped-within-limit": zipped(65_000),
    "/long-head": response(b"", b"a: b\r\n" * 40_000),
}


class Services:
    def begin(self):
        self.notices = asyncio.Queue()
        self.round_began = None

    async def serve(self, reader, writer):
        with contextlib.closing(writer):
            with contextlib.suppress(ConnectionError, asyncio.IncompleteReadError):
                while True:
                    writer.write(await self.respond(reader))
                    await writer.drain()

    async def respond(self, reader):
        head = (await reader.readuntil(b"\r\n\r\n")).decode().lower()
        if head.startswith("put"):
            length = int(head.split("content-length:")[1].split()[0])
            self.notices.put_nowait(json.loads(await reader.readexactly(length)))
            return response(b"")

        self.round_began = self.round_began or time.monotonic()
        path = head.split()[1]
        if path != "/working":
            return REPLIES[path]

        # A working feed needs a new connection once the broken ones have had time to take theirs.
        if time.monotonic() - self.round_began < 1:
            return response(b"", b"retry-after: 2\r\nconnection: close\r\n", b"503 Busy")
        now = datetime.datetime.now(datetime.timezone.utc).isoformat()
        return response(json.dumps({"power_out": True, "observed_at": now}).encode())


# A port that never answers an attempt to connect, since its queue is full.
@contextlib.contextmanager
def silent_port(host, family):
    with socket.create_server((host, PORT + 1), family=family, backlog=0):
        with socket.create_connection((host, PORT + 1)):
            yield


def has_ipv6():
    with contextlib.suppress(OSError), socket.create_server(("::1", 0), family=socket.AF_INET6):
        return True
    return False


def with_open_files(count, command):
    return ["sh", "-c", f'ulimit -n {count} && exec "$@"', "sh", *command]


# The worker gets just as many open files as it asks for.
@contextlib.contextmanager
def running_worker(broken_url, deadline=DEADLINE, log=subprocess.DEVNULL):
    regions = [{"name": name, "feed": broken_url} for name in BROKEN]
    regions += [{"name": name, "feed": f"{URL}/working"} for name in WORKING]
    pathlib.Path("regions.json").write_text(json.dumps(regions))
    settings = {"PUBLISHER_URL": f"{URL}/notice", "PUBLISHER_TOKEN": "placeholder-token"}
    timing = ["--interval", f"{deadline * 2}s", "--deadline", f"{deadline}s"]
    command = [os.environ["PROGRAM"], "regions.json", "state", *timing]
    env = {**os.environ, **settings}
    too_few = with_open_files(100, command)
    refusal = subprocess.run(too_few, env=env, capture_output=True, timeout=30)
    needed = int(re.search(rb"need (\d+) open files", refusal.stderr)[1])
    worker = subprocess.Popen(with_open_files(needed, command), env=env, stderr=log)
    try:
        yield worker
    finally:
        worker.kill()
        worker.wait()


async def expect_no_harm(services, broken_url):
    print(broken_url, flush=True)
    services.begin()
    with running_worker(broken_url) as worker:
        notice = await asyncio.wait_for(services.notices.get(), 10)
        took = time.monotonic() - services.round_began
        assert took <= DEADLINE + SLACK, f"the notice came {took:.1f} s after its round began"

        confirmed = [entry["name"] for entry in notice["regions"] if entry["confirmed"]]
        assert confirmed == WORKING, f"{len(confirmed)} of {len(WORKING)} working feeds were heard"

        worker.terminate()
        assert await asyncio.to_thread(worker.wait, 2) == 0


# Nobody reads the log, and each round adds a line for every broken feed. Its pipe soon fills.
async def expect_rounds_despite_full_log(services):
    print("a full log", flush=True)
    services.begin()
    with running_worker(f"{URL}/zipped-large", deadline=0.5, log=subprocess.PIPE) as worker:
        for _ in range(8):
            await asyncio.wait_for(services.notices.get(), 5)

        worker.terminate()
        assert await asyncio.to_thread(worker.wait, 2) == 0


async def main():
    services = Services()
    await asyncio.start_server(services.serve, "127.0.0.1", PORT, backlog=1024)
    for path in REPLIES:
        await expect_no_harm(services, URL + path)
    await expect_rounds_despite_full_log(services)

    # A call can hang at each of its stages. many_feeds.py has those that wait for a reply.
    with silent_port("127.0.0.1", socket.AF_INET):
        await expect_no_harm(services, f"http://127.0.0.1:{PORT + 1}")
    with socket.create_server(("127.0.0.1", PORT + 2), backlog=1024):  # It never shakes hands.
        await expect_no_harm(services, f"https://127.0.0.1:{PORT + 2}")

    if not has_ipv6():
        pathlib.Path(os.environ["SKIP_FILE"]).write_text("its last case needs IPv6 on loopback")
        return

    # This name has both addresses.
    with silent_port("127.0.0.1", socket.AF_INET), silent_port("::1", socket.AF_INET6):
        await expect_no_harm(services, f"http://feed.localhost:{PORT + 1}")


asyncio.run(main())

#!/usr/bin/env python3
# Holds the built worker to its deadline with 5,000 regions, 2,000 of them hung. Starting that many
# calls takes real time, which a simulated clock doesn't show.
import asyncio
import contextlib
import datetime
import json
import os
import pathlib
import resource
import signal
import subprocess
import sys
import time

INTERVAL, DEADLINE = 12, 6
SLACK = 1  # for dropping the hung calls, saving and sending
FREEZE = 2  # how long the worker is kept off the processor as its round begins

# Most hung feeds come first, to crowd out the rest. One comes last, so its call starts latest.
HUNG = [f"hung-{number}" for number in range(2000)]
WORKING = [f"working-{number}" for number in range(3000)]
REGIONS = HUNG[:-1] + WORKING + HUNG[-1:]
FILES_NEEDED = len(REGIONS) + 64  # as README.md says


class Services:
    def __init__(self):
        self.notices = asyncio.Queue()
        self.feed_was_asked = asyncio.Event()

    async def serve(self, reader, writer):
        with contextlib.closing(writer):
            with contextlib.suppress(ConnectionError, asyncio.IncompleteReadError):
                while True:
                    body = await self.respond(reader)
                    head = b"HTTP/1.1 200 OK\r\ncontent-length: %d\r\n\r\n" % len(body)
                    writer.write(head + body)

    async def respond(self, reader):
        head = (await reader.readuntil(b"\r\n\r\n")).lower()
        if head.startswith(b"put"):
            length = int(head.split(b"content-length:")[1].split()[0])
            self.notices.put_nowait(json.loads(await reader.readexactly(length)))
            return b""

        self.feed_was_asked.set()
        if head.startswith(b"get /hung"):
            await reader.readexactly(1)  # This fails when the worker drops the connection.
        now = datetime.datetime.now(datetime.timezone.utc).isoformat()
        return json.dumps({"power_out": True, "observed_at": now}).encode()

    # Returns about when the next round begins, and never before it does.
    async def next_round(self):
        self.feed_was_asked.clear()
        await asyncio.wait_for(self.feed_was_asked.wait(), 30)
        return time.monotonic()

    async def expect_notice_on_time(self, began):
        notice = await asyncio.wait_for(self.notices.get(), INTERVAL)
        took = time.monotonic() - began
        assert took <= DEADLINE + SLACK, f"the notice came {took:.1f} s after its round began"

        entries = notice["regions"]
        found = [(entry["name"], entry["status"], entry["confirmed"]) for entry in entries]
        expected = [
            (name, "unknown", False) if name.startswith("hung") else (name, "outage", True)
            for name in REGIONS
        ]
        assert found == expected, f"{len(set(expected) - set(found))} regions are wrong"


def start_worker(url, open_files):
    regions = [{"name": name, "feed": f"{url}/{name}"} for name in REGIONS]
    pathlib.Path("regions.json").write_text(json.dumps(regions))
    settings = {"PUBLISHER_URL": f"{url}/notice", "PUBLISHER_TOKEN": "placeholder-token"}
    timing = ["--interval", f"{INTERVAL}s", "--deadline", f"{DEADLINE}s"]
    command = [os.environ["PROGRAM"], "regions.json", "state", *timing]
    return subprocess.Popen(
        ["sh", "-c", f'ulimit -n {open_files} && exec "$@"', "sh", *command],
        env={**os.environ, **settings},
        stderr=subprocess.PIPE,
    )


def expect_refusal(worker):
    try:
        _, log = worker.communicate(timeout=30)
        assert worker.returncode == 2 and b"need %d open files" % FILES_NEEDED in log, log
    finally:
        worker.kill()


async def main():
    services = Services()
    port = int(os.environ["PORT"])
    await asyncio.start_server(services.serve, "127.0.0.1", port, backlog=len(REGIONS))
    url = f"http://127.0.0.1:{port}"
    expect_refusal(start_worker(url, FILES_NEEDED - 1))

    worker = start_worker(url, FILES_NEEDED)
    try:
        # However long the calls take to start, they all end at the round's one deadline. And
        # nobody is reading the log yet, so a line for each hung feed is more than its pipe holds.
        began = await services.next_round()
        worker.send_signal(signal.SIGSTOP)
        await asyncio.sleep(FREEZE)
        worker.send_signal(signal.SIGCONT)
        await services.expect_notice_on_time(began)
        log = asyncio.create_task(asyncio.to_thread(worker.stderr.read))

        # A stop doesn't wait for thousands of open calls.
        await services.next_round()
        await asyncio.sleep(1)
        worker.terminate()
        assert await asyncio.to_thread(worker.wait, 2) == 0 and services.notices.empty()
        assert (await log).count(b"no answer from") == len(HUNG)
    finally:
        worker.kill()


_, most_files = resource.getrlimit(resource.RLIMIT_NOFILE)
if 0 <= most_files < FILES_NEEDED:
    pathlib.Path(os.environ["SKIP_FILE"]).write_text(f"it needs {FILES_NEEDED} open files")
    sys.exit()

resource.setrlimit(resource.RLIMIT_NOFILE, (FILES_NEEDED, most_files))
asyncio.run(main())

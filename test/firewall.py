#!/usr/bin/env python3
# Runs the built worker behind a firewall that silently forgets idle connections, but passes new
# ones. The feed and the publisher have to be reached in every round.
import asyncio
import contextlib
import datetime
import json
import os
import pathlib
import subprocess
import time

INTERVAL, DEADLINE = 3, 1
IDLE_LIMIT = 2
ROUNDS = 8

PORT = int(os.environ["PORT"])


async def serve(notices, reader, writer):
    with contextlib.closing(writer):
        with contextlib.suppress(ConnectionError, asyncio.IncompleteReadError):
            while True:
                idle_since = time.monotonic()
                head = (await reader.readuntil(b"\r\n\r\n")).lower()
                if time.monotonic() - idle_since > IDLE_LIMIT:
                    await reader.read()  # Nothing gets through until the worker hangs up.
                    return

                if head.startswith(b"put"):
                    length = int(head.split(b"content-length:")[1].split()[0])
                    notices.put_nowait(json.loads(await reader.readexactly(length)))
                    body = b""
                else:
                    now = datetime.datetime.now(datetime.timezone.utc).isoformat()
                    body = json.dumps({"power_out": True, "observed_at": now}).encode()
                writer.write(b"HTTP/1.1 200 OK\r\ncontent-length: %d\r\n\r\n%s" % (len(body), body))


async def main():
    notices = asyncio.Queue()
    for port in [PORT, PORT + 1]:  # With one port, they could share a connection.
        await asyncio.start_server(lambda *ends: serve(notices, *ends), "127.0.0.1", port)

    regions = [{"name": "north", "feed": f"http://127.0.0.1:{PORT}/status"}]
    pathlib.Path("regions.json").write_text(json.dumps(regions))
    settings = {
        "PUBLISHER_URL": f"http://127.0.0.1:{PORT + 1}/notice",
        "PUBLISHER_TOKEN": "placeholder-token",
    }
    timing = ["--interval", f"{INTERVAL}s", "--deadline", f"{DEADLINE}s"]
    command = [os.environ["PROGRAM"], "regions.json", "state", *timing]
    worker = subprocess.Popen(command, env={**os.environ, **settings})
    try:
        received = [await asyncio.wait_for(notices.get(), 30) for _ in range(ROUNDS)]
    finally:
        worker.kill()
        worker.wait()

    # A notice's number is its time in milliseconds.
    gaps = [(b["sequence"] - a["sequence"]) / 1000 for a, b in zip(received, received[1:])]
    assert max(gaps) < INTERVAL * 1.5, f"a notice was lost: they came {gaps} seconds apart"
    assert all(notice["confirmed"] for notice in received), "the feed missed a round"


asyncio.run(main())

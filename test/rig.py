# What the scripts share: a fake feed and publisher on a real socket, and the built worker.
import asyncio
import contextlib
import dataclasses
import datetime
import json
import os
import pathlib
import queue
import subprocess
import sys
import threading
import time

PROGRAM = os.environ["PROGRAM"]
PORT = int(os.environ["PORT"])
TOKEN = "placeholder-token"

# The services run here, so that thousands of calls can be open while a script's story goes on.
loop = asyncio.new_event_loop()
threading.Thread(target=loop.run_forever, daemon=True).start()


def skip(reason):
    pathlib.Path(os.environ["SKIP_FILE"]).write_text(reason)
    sys.exit()


def now():
    return datetime.datetime.now(datetime.timezone.utc).isoformat()


def reply(body=b"", headers=b"", status=b"200 OK"):
    return b"HTTP/1.1 %s\r\n%scontent-length: %d\r\n\r\n%s" % (status, headers, len(body), body)


def observation(power_out):
    return reply(json.dumps({"power_out": power_out, "observed_at": now()}).encode())


@dataclasses.dataclass
class Call:
    method: str
    path: str
    headers: dict
    body: bytes
    idle_seconds: float  # how long its connection had been idle
    reader: asyncio.StreamReader
    writer: asyncio.StreamWriter

    # Waits until the worker drops the connection, and then fails as a write to it would.
    async def hang(self):
        await self.reader.read()
        raise ConnectionResetError


async def read_call(reader, writer):
    idle_since = time.monotonic()
    first, *lines = (await reader.readuntil(b"\r\n\r\n")).decode().strip().split("\r\n")
    idle_seconds = time.monotonic() - idle_since
    method, path, _ = first.split()
    headers = {name.lower(): value for name, value in (line.split(": ", 1) for line in lines)}
    body = await reader.readexactly(int(headers.get("content-length", 0)))
    return Call(method, path, headers, body, idle_seconds, reader, writer)


# A PUT is a notice, and any other call is to a feed, which reports an outage. A script overrides
# the method for whatever its story changes.
class Service:
    scheme = "http"

    def __init__(self, port=PORT, backlog=1024):
        self.notices = queue.Queue()
        starting = asyncio.start_server(self.serve, "127.0.0.1", port, backlog=backlog)
        server = asyncio.run_coroutine_threadsafe(starting, loop).result()
        self.url = f"{self.scheme}://127.0.0.1:{server.sockets[0].getsockname()[1]}"

    async def serve(self, reader, writer):
        # The worker resets a call that it gives up on.
        with contextlib.closing(writer), contextlib.suppress(OSError, asyncio.IncompleteReadError):
            await self.on_connection(writer)
            while True:
                writer.write(await self.on_call(await read_call(reader, writer)))
                await writer.drain()

    async def on_connection(self, writer):
        pass

    async def on_call(self, call):
        if call.method != "PUT":
            return await self.on_feed(call)

        assert call.headers["authorization"] == f"Bearer {TOKEN}"
        self.notices.put(json.loads(call.body))
        return reply()

    async def on_feed(self, call):
        return observation(power_out=True)

    def forget_notices(self):
        while not self.notices.empty():
            self.notices.get()

    # Returns a feed for each region, whose path is the region's name.
    def feeds(self, regions):
        return {name: f"{self.url}/{name}" for name in regions}


# `feeds` has each region's URL, by its name. The files regions.json and state/ are in `folder`.
@contextlib.contextmanager
def running_worker(
    feeds, publisher, deadline, interval=None, folder=".", open_files=None, log=None
):
    os.makedirs(folder, exist_ok=True)
    regions = [{"name": name, "feed": url} for name, url in feeds.items()]
    pathlib.Path(folder, "regions.json").write_text(json.dumps(regions))

    timing = ["--interval", f"{interval or deadline * 2}s", "--deadline", f"{deadline}s"]
    command = [PROGRAM, "regions.json", "state", *timing]
    if open_files:
        command = ["sh", "-c", f'ulimit -n {open_files} && exec "$@"', "sh", *command]

    settings = {"PUBLISHER_URL": f"{publisher.url}/notice", "PUBLISHER_TOKEN": TOKEN}
    worker = subprocess.Popen(command, cwd=folder, env={**os.environ, **settings}, stderr=log)
    try:
        yield worker
    finally:
        worker.kill()
        worker.wait()


def expect_prompt_stop(worker):
    worker.terminate()
    assert worker.wait(timeout=2) == 0


# Returns those fields of each of the notice's regions.
def entries(notice, *fields):
    return [tuple(entry[field] for field in fields) for entry in notice["regions"]]

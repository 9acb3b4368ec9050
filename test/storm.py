#!/usr/bin/env python3
# Runs the built worker over real sockets and in real time, with 500 regions. One feed hangs, one
# drips its answer, one sends a body with no end, and the rest report an outage and then recover.
import contextlib
import datetime
import http.server
import json
import os
import queue
import signal
import subprocess
import threading
import time

INTERVAL, DEADLINE = 6, 3
BROKEN = ["hung", "dripping", "endless"]
WORKING = [f"region-{number}" for number in range(497)]

power_out = True
notices = queue.Queue()
feed_is_hanging = threading.Event()
call_was_canceled = threading.Event()


class Services(http.server.BaseHTTPRequestHandler):
    def handle(self):
        with contextlib.suppress(ConnectionError):  # The worker resets a call that it gives up on.
            super().handle()

    def do_GET(self):
        if self.path == "/hung":
            call_was_canceled.clear()
            feed_is_hanging.set()
            with contextlib.suppress(ConnectionResetError):
                self.rfile.read(1)  # This ends when the worker drops the connection.
            call_was_canceled.set()
        elif self.path == "/dripping":
            self.send_forever(b" ", pause=0.2)
        elif self.path == "/endless":
            self.send_forever(b" " * 65536, pause=0)
        else:
            now = datetime.datetime.now(datetime.timezone.utc).isoformat()
            self.reply(json.dumps({"power_out": power_out, "observed_at": now}).encode())

    def do_PUT(self):
        assert self.headers["Authorization"] == "Bearer placeholder-token"
        notices.put(json.loads(self.rfile.read(int(self.headers["Content-Length"]))))
        self.reply(b"")

    def reply(self, body):
        self.send_response(200)
        self.send_header("Content-Length", str(len(body)))
        self.end_headers()
        self.wfile.write(body)

    def send_forever(self, piece, pause):
        self.send_response(200)
        self.end_headers()
        while True:
            self.wfile.write(piece)
            time.sleep(pause)

    def log_message(self, *_):
        pass


class Server(http.server.ThreadingHTTPServer):
    request_queue_size = 1024


def start_worker():
    settings = {"PUBLISHER_URL": f"{url}/notice", "PUBLISHER_TOKEN": "placeholder-token"}
    timing = ["--interval", f"{INTERVAL}s", "--deadline", f"{DEADLINE}s"]
    command = [os.environ["PROGRAM"], "regions.json", "state", *timing]
    return subprocess.Popen(command, env={**os.environ, **settings})


def expect_notice(within, status, confirmed):
    notice = notices.get(timeout=within)
    found = [(entry["name"], entry["status"], entry["confirmed"]) for entry in notice["regions"]]
    expected = [(name, "unknown", False) for name in BROKEN]
    expected += [(name, status, confirmed) for name in WORKING]
    assert found == expected, set(found) ^ set(expected)
    return notice["sequence"]


server = Server(("127.0.0.1", int(os.environ["PORT"])), Services)
threading.Thread(target=server.serve_forever, daemon=True).start()
url = f"http://127.0.0.1:{server.server_port}"
with open("regions.json", "w") as file:
    json.dump([{"name": name, "feed": f"{url}/{name}"} for name in BROKEN + WORKING], file)

worker = start_worker()
try:
    first = expect_notice(DEADLINE + 2, "outage", True)

    # The outage outlasts a kill, and then takes two healthy observations to clear.
    worker.kill()
    worker.wait()
    power_out = False
    worker = start_worker()
    second = expect_notice(DEADLINE + 2, "outage", False)
    third = expect_notice(INTERVAL + 2, "in_service", True)
    assert first < second < third

    # A stop in the middle of a round doesn't wait for the deadline.
    feed_is_hanging.clear()
    assert feed_is_hanging.wait(INTERVAL)
    worker.send_signal(signal.SIGTERM)
    assert worker.wait(timeout=2) == 0
    assert call_was_canceled.wait(1) and notices.empty()
finally:
    worker.kill()

#!/usr/bin/env python3
# Runs the built worker against https services that are slow to shake hands. They have to be reached
# if the deadline allows, and mustn't hold up the notice or a stop if it doesn't.
import concurrent.futures
import contextlib
import datetime
import http.server
import json
import os
import pathlib
import queue
import shutil
import ssl
import subprocess
import sys
import threading
import time

SLOW = 20  # the wait before each handshake
SLACK = 2  # for starting, saving and sending


class Service(http.server.BaseHTTPRequestHandler):
    def do_GET(self):
        now = datetime.datetime.now(datetime.timezone.utc).isoformat()
        self.reply(json.dumps({"power_out": True, "observed_at": now}).encode())

    def do_PUT(self):
        self.server.notices.put(json.loads(self.rfile.read(int(self.headers["Content-Length"]))))
        self.reply(b"")

    def reply(self, body):
        self.send_response(200)
        self.send_header("Content-Length", str(len(body)))
        self.end_headers()
        self.wfile.write(body)

    def log_message(self, *_):
        pass


class Server(http.server.ThreadingHTTPServer):
    def __init__(self, wait):
        super().__init__(("127.0.0.1", 0), Service)
        self.wait, self.notices, self.was_called = wait, queue.Queue(), threading.Event()
        self.url = f"https://127.0.0.1:{self.server_port}"
        threading.Thread(target=self.serve_forever, daemon=True).start()

    def finish_request(self, connection, address):
        self.was_called.set()
        time.sleep(self.wait)
        with contextlib.suppress(OSError):  # The worker may have given up.
            with tls.wrap_socket(connection, server_side=True) as secured:
                super().finish_request(secured, address)


@contextlib.contextmanager
def running_worker(feed, publisher, deadline):
    name = feed.server_port
    pathlib.Path(f"{name}.json").write_text(json.dumps([{"name": "north", "feed": feed.url}]))
    settings = {
        "PUBLISHER_URL": publisher.url,
        "PUBLISHER_TOKEN": "placeholder-token",
        "SSL_CERT_FILE": os.path.abspath("cert.pem"),
    }
    timing = ["--interval", f"{deadline * 2}s", "--deadline", f"{deadline}s"]
    command = [os.environ["PROGRAM"], f"{name}.json", f"state-{name}", *timing]
    worker = subprocess.Popen(command, env={**os.environ, **settings})
    try:
        assert feed.was_called.wait(30)
        yield worker
    finally:
        worker.kill()
        worker.wait()


def expect_notice(feed_wait, publisher_wait, deadline, expected):
    feed, publisher = Server(feed_wait), Server(publisher_wait)
    with running_worker(feed, publisher, deadline):
        entry = publisher.notices.get(timeout=deadline + SLACK)["regions"][0]
        assert (entry["status"], entry["confirmed"]) == expected, entry


def expect_prompt_stop(feed_wait, publisher_wait):
    with running_worker(Server(feed_wait), Server(publisher_wait), 30) as worker:
        time.sleep(12)
        worker.terminate()
        assert worker.wait(2) == 0


if not shutil.which("openssl"):
    pathlib.Path(os.environ["SKIP_FILE"]).write_text("it needs openssl to make a certificate")
    sys.exit()

subprocess.run(
    "openssl req -x509 -newkey rsa:2048 -nodes -keyout key.pem -out cert.pem -subj /CN=test"
    " -addext subjectAltName=IP:127.0.0.1 -addext basicConstraints=CA:FALSE".split(),
    check=True,
    capture_output=True,
)
tls = ssl.SSLContext(ssl.PROTOCOL_TLS_SERVER)
tls.load_cert_chain("cert.pem", "key.pem")

CASES = {
    "a feed that waits 9 s": lambda: expect_notice(9, 0, 30, ("outage", True)),
    "a feed that waits 12 s": lambda: expect_notice(12, 0, 30, ("outage", True)),
    "a publisher that waits 12 s": lambda: expect_notice(0, 12, 30, ("outage", True)),
    "a slower feed": lambda: expect_notice(SLOW, 0, 30, ("outage", True)),
    "a slower publisher": lambda: expect_notice(0, SLOW, 30, ("outage", True)),
    "a feed that's too slow": lambda: expect_notice(SLOW, 0, 12, ("unknown", False)),
    "a stop in a feed's handshake": lambda: expect_prompt_stop(SLOW, 0),
    "a stop in the publisher's handshake": lambda: expect_prompt_stop(0, SLOW),
}
with concurrent.futures.ThreadPoolExecutor(len(CASES)) as pool:
    runs = {name: pool.submit(case) for name, case in CASES.items()}
failures = {name: run.exception() for name, run in runs.items() if run.exception()}
assert not failures, failures

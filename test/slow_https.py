#!/usr/bin/env python3
# Runs the built worker against https services that are slow to shake hands. They have to be reached
# if the deadline allows, and mustn't hold up the notice or a stop if it doesn't.
import asyncio
import concurrent.futures
import contextlib
import os
import shutil
import ssl
import subprocess
import tempfile
import threading
import time

import rig

SLOW = 20  # the wait before each handshake
SLACK = 2  # for starting, saving and sending


class SlowHttps(rig.Service):
    scheme = "https"

    def __init__(self, wait):
        self.wait, self.was_called = wait, threading.Event()
        super().__init__(port=0)

    async def on_connection(self, writer):
        writer.transport.pause_reading()  # The worker's hello has to be left for the handshake.
        self.was_called.set()
        await asyncio.sleep(self.wait)
        await writer.start_tls(tls)


# The cases run side by side, so each has a folder of its own.
@contextlib.contextmanager
def running_worker(feed, publisher, deadline):
    folder = tempfile.mkdtemp(dir=".")
    with rig.running_worker(feed.feeds(["north"]), publisher, deadline, folder=folder) as worker:
        assert feed.was_called.wait(30)
        yield worker


def expect_notice(feed_wait, publisher_wait, deadline, expected):
    feed, publisher = SlowHttps(feed_wait), SlowHttps(publisher_wait)
    with running_worker(feed, publisher, deadline):
        notice = publisher.notices.get(timeout=deadline + SLACK)
        assert rig.entries(notice, "status", "confirmed") == [expected], notice


def expect_prompt_stop(feed_wait, publisher_wait):
    with running_worker(SlowHttps(feed_wait), SlowHttps(publisher_wait), 30) as worker:
        time.sleep(12)
        rig.expect_prompt_stop(worker)


if not shutil.which("openssl"):
    rig.skip("it needs openssl to make a certificate")

subprocess.run(
    "openssl req -x509 -newkey rsa:2048 -nodes -keyout key.pem -out cert.pem -subj /CN=test"
    " -addext subjectAltName=IP:127.0.0.1 -addext basicConstraints=CA:FALSE".split(),
    check=True,
    capture_output=True,
)
tls = ssl.SSLContext(ssl.PROTOCOL_TLS_SERVER)
tls.load_cert_chain("cert.pem", "key.pem")
os.environ["SSL_CERT_FILE"] = os.path.abspath("cert.pem")  # So the worker trusts it.

CASES = {
    "a feed that waits 9 s": lambda: expect_notice(9, 0, 30, ("outage", True)),
    "a feed that waits 12 s": lambda: expect_notice(12, 0, 30, ("outage", True)),
    "a publisher that waits 12 s": lambda: expect_notice(0, 12, 30, ("outage", True)),
    "a slower feed": lambda: expect_notice(SLOW, 0, 30, ("outage", True)),
    "a slower publisher": lambda: expect_notice(0, SLOW, 30, ("outage", True)),
    "a feed that's too slow": lambda: expect_notice(SLOW, 0, 12, ("unknown", False)),
    "a stop in a feed's handshake": lambda: expect_prompt_stop(SLOW, 0),
    "a stop in the publisher's handshake": lambda: expect_prompt_stop(0, SLOW),
}
with concurrent.futures.ThreadPoolExecutor(len(CASES)) as pool:
    runs = {name: pool.submit(case) for name, case in CASES.items()}
failures = {name: run.exception() for name, run in runs.items() if run.exception()}
assert not failures, failures

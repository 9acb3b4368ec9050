#!/usr/bin/env python3
# Holds the built worker to its deadline with 5,000 regions, 2,000 of them hung. Starting that many
# calls takes real time, which a simulated clock doesn't show.
import concurrent.futures
import resource
import signal
import subprocess
import threading
import time

import rig

INTERVAL, DEADLINE = 12, 6
SLACK = 1  # for dropping the hung calls, saving and sending
FREEZE = 2  # how long the worker is kept off the processor as its round begins

# Most hung feeds come first, to crowd out the rest. One comes last, so its call starts latest.
HUNG = [f"hung-{number}" for number in range(2000)]
WORKING = [f"working-{number}" for number in range(3000)]
REGIONS = HUNG[:-1] + WORKING + HUNG[-1:]
FILES_NEEDED = len(REGIONS) + 64  # as README.md says

feed_was_asked = threading.Event()


class ManyFeeds(rig.Service):
    async def on_feed(self, call):
        feed_was_asked.set()
        if call.path.startswith("/hung"):
            await call.hang()
        return rig.observation(power_out=True)


def running_worker(open_files):
    feeds = service.feeds(REGIONS)
    return rig.running_worker(
        feeds, service, DEADLINE, INTERVAL, open_files=open_files, log=subprocess.PIPE
    )


# Returns about when the next round begins, and never before it does.
def next_round():
    feed_was_asked.clear()
    assert feed_was_asked.wait(30)
    return time.monotonic()


def expect_notice_on_time(began):
    notice = service.notices.get(timeout=INTERVAL)
    took = time.monotonic() - began
    assert took <= DEADLINE + SLACK, f"the notice came {took:.1f} s after its round began"

    found = rig.entries(notice, "name", "status", "confirmed")
    expected = [
        (name, "unknown", False) if name.startswith("hung") else (name, "outage", True)
        for name in REGIONS
    ]
    assert found == expected, f"{len(set(expected) - set(found))} regions are wrong"


_, most_files = resource.getrlimit(resource.RLIMIT_NOFILE)
if 0 <= most_files < FILES_NEEDED:
    rig.skip(f"it needs {FILES_NEEDED} open files")
resource.setrlimit(resource.RLIMIT_NOFILE, (FILES_NEEDED, most_files))

service = ManyFeeds(backlog=len(REGIONS))
with running_worker(FILES_NEEDED - 1) as worker:
    _, refusal = worker.communicate(timeout=30)
    assert worker.returncode == 2 and b"need %d open files" % FILES_NEEDED in refusal, refusal

with running_worker(FILES_NEEDED) as worker:
    # However long the calls take to start, they all end at the round's one deadline. And nobody is
    # reading the log yet, so a line for each hung feed is more than its pipe holds.
    began = next_round()
    worker.send_signal(signal.SIGSTOP)
    time.sleep(FREEZE)
    worker.send_signal(signal.SIGCONT)
    expect_notice_on_time(began)
    log = concurrent.futures.ThreadPoolExecutor().submit(worker.stderr.read)

    # A stop doesn't wait for thousands of open calls.
    next_round()
    time.sleep(1)
    rig.expect_prompt_stop(worker)
    assert service.notices.empty()
    assert log.result().count(b"no answer from") == len(HUNG)

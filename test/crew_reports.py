#!/usr/bin/env python3
# Runs hundreds of the desk's commands at once beside the built worker, whose feeds all report good
# service. Some commands are killed, and one is frozen in its turn to write.
import concurrent.futures
import os
import pathlib
import signal
import subprocess
import time

import rig
from rig import PROGRAM, now

INTERVAL, DEADLINE = 1, 0.5
REGIONS = [f"region-{number}" for number in range(20)]
CREWS = [f"Unit {number}" for number in range(10)]
OUT_AT = "2025-12-20T08:00:00.000Z"


class GoodService(rig.Service):
    async def on_feed(self, call):
        return rig.observation(power_out=False)


def start_report(region, word, at, by):
    command = [PROGRAM, "report", "regions.json", "state", region, word, "--at", at, "--by", by]
    return subprocess.Popen(command, stdout=subprocess.PIPE, text=True)


def report(*words):
    command = start_report(*words)
    line = command.communicate()[0]
    assert command.returncode == 0
    return line.rstrip("\n")


# Kills a first try at some point in its work, and then enters the report again.
def report_twice(index, region, crew):
    first = start_report(region, "out", OUT_AT, crew)
    time.sleep(index % 20 / 500)
    first.kill()
    printed = first.communicate()[0]
    line = report(region, "out", OUT_AT, crew)
    assert printed in ("", line + "\n")
    return line


# Kills a first try too, and tries again only if that printed nothing.
def withdraw(line):
    number = line.split(":")[0]
    command = [PROGRAM, "withdraw", "state", number]
    first = subprocess.Popen(command, stdout=subprocess.PIPE, text=True)
    time.sleep(int(number) % 20 / 500)
    first.kill()
    printed = first.communicate()[0] or subprocess.check_output(command, text=True)
    assert printed == f"{line} (withdrawn)\n"


def listing():
    return subprocess.check_output([PROGRAM, "reports", "state"], text=True).splitlines()


# Returns the notice of a round that began after this call.
def next_notice():
    service.forget_notices()
    service.notices.get(timeout=10)
    return service.notices.get(timeout=10)


def hidden_files():
    return [path for path in pathlib.Path("state").iterdir() if path.name.startswith(".reports")]


def freeze_a_writer():
    for attempt in range(1000):
        command = start_report(REGIONS[0], "on", now(), f"Frozen {attempt}")
        while command.poll() is None and not hidden_files():
            pass
        command.send_signal(signal.SIGSTOP)
        time.sleep(0.05)
        if hidden_files():
            return command
        command.send_signal(signal.SIGCONT)
        command.communicate()
    raise AssertionError("no command was caught as it wrote")


service = GoodService()
with rig.running_worker(service.feeds(REGIONS), service, DEADLINE, INTERVAL) as worker:
    service.notices.get(timeout=10)
    told = [(region, crew) for crew in CREWS for region in REGIONS]
    with concurrent.futures.ThreadPoolExecutor(50) as pool:
        lines = list(pool.map(report_twice, range(len(told)), *zip(*told)))

    # Every region is held, by the first of its reports to be recorded.
    found = rig.entries(next_notice(), "status", "as_of", "source")
    assert found == [("outage", OUT_AT, "crew")] * len(REGIONS), found
    expected, held = [], set()
    for number, line in enumerate(sorted(lines, key=lambda line: int(line.split(":")[0])), 1):
        assert line.startswith(f"{number}: ")
        region = line.split()[1]
        expected.append(line if region in held else f"{line} (holding)")
        held.add(region)
    assert listing() == expected

    # Reports that can't be read, even a pipe that nobody writes to, don't stop the notices.
    os.rename("state/reports", "state/aside")
    os.mkfifo("state/reports")
    assert all(entry["status"] == "outage" for entry in next_notice()["regions"])
    os.rename("state/aside", "state/reports")

    for region in REGIONS:
        report(region, "on", now(), CREWS[0])

    # Every region gets mistaken reports, and all but the first are withdrawn.
    mistakes = [(region, "out", now(), crew) for crew in CREWS[:5] for region in REGIONS]
    with concurrent.futures.ThreadPoolExecutor(50) as pool:
        kept, *others = pool.map(report, *zip(*mistakes))
        assert all(entry["status"] == "outage" for entry in next_notice()["regions"])
        list(pool.map(withdraw, others))
    found = [entry["status"] for entry in next_notice()["regions"]]
    assert found == ["outage"] + ["in_service"] * (len(REGIONS) - 1), found
    marked = {f"{kept} (holding)", *(f"{line} (withdrawn)" for line in others)}
    assert {line for line in listing() if line.endswith(")")} == marked
    withdraw(kept)

    frozen = freeze_a_writer()
    try:
        next_notice()
        assert next_notice()["status"] == "in_service"
        assert not any("(holding)" in line for line in listing())
        rig.expect_prompt_stop(worker)

        frozen.send_signal(signal.SIGCONT)
        line = frozen.communicate()[0].rstrip("\n")
        assert frozen.returncode == 0 and listing()[-1] == f"{line} (waiting)"
    finally:
        frozen.kill()

#!/usr/bin/env python3
# Runs hundreds of the desk's commands at once beside the built worker, whose feeds all report good
# service. Some commands are killed, and one is frozen in its turn to write.
import concurrent.futures
import datetime
import http.server
import json
import os
import pathlib
import queue
import signal
import subprocess
import threading
import time

PROGRAM = os.environ["PROGRAM"]
INTERVAL, DEADLINE = 1, 0.5
REGIONS = [f"region-{number}" for number in range(20)]
CREWS = [f"Unit {number}" for number in range(10)]
OUT_AT = "2025-12-20T08:00:00.000Z"

notices = queue.Queue()


def now():
    return datetime.datetime.now(datetime.timezone.utc).isoformat()


class Services(http.server.BaseHTTPRequestHandler):
    def do_GET(self):
        self.reply(json.dumps({"power_out": False, "observed_at": now()}).encode())

    def do_PUT(self):
        notices.put(json.loads(self.rfile.read(int(self.headers["Content-Length"]))))
        self.reply(b"")

    def reply(self, body):
        self.send_response(200)
        self.send_header("Content-Length", str(len(body)))
        self.end_headers()
        self.wfile.write(body)

    def log_message(self, *_):
        pass


class Server(http.server.ThreadingHTTPServer):
    request_queue_size = 128


def start_report(region, word, at, by):
    command = [PROGRAM, "report", "regions.json", "state", region, word, "--at", at, "--by", by]
    return subprocess.Popen(command, stdout=subprocess.PIPE, text=True)


def report(*words):
    command = start_report(*words)
    line = command.communicate()[0]
    assert command.returncode == 0
    return line.rstrip("\n")


# Kills a first try at some point in its work, and then enters the report again.
def report_twice(index, region, crew):
    first = start_report(region, "out", OUT_AT, crew)
    time.sleep(index % 20 / 500)
    first.kill()
    printed = first.communicate()[0]
    line = report(region, "out", OUT_AT, crew)
    assert printed in ("", line + "\n")
    return line


# Kills a first try too, and tries again only if that printed nothing.
def withdraw(line):
    number = line.split(":")[0]
    command = [PROGRAM, "withdraw", "state", number]
    first = subprocess.Popen(command, stdout=subprocess.PIPE, text=True)
    time.sleep(int(number) % 20 / 500)
    first.kill()
    printed = first.communicate()[0] or subprocess.check_output(command, text=True)
    assert printed == f"{line} (withdrawn)\n"


def listing():
    return subprocess.check_output([PROGRAM, "reports", "state"], text=True).splitlines()


# Returns the notice of a round that began after this call.
def next_notice():
    while not notices.empty():
        notices.get()
    notices.get(timeout=10)
    return notices.get(timeout=10)


def hidden_files():
    return [path for path in pathlib.Path("state").iterdir() if path.name.startswith(".reports")]


def freeze_a_writer():
    for attempt in range(1000):
        command = start_report(REGIONS[0], "on", now(), f"Frozen {attempt}")
        while command.poll() is None and not hidden_files():
            pass
        command.send_signal(signal.SIGSTOP)
        time.sleep(0.05)
        if hidden_files():
            return command
        command.send_signal(signal.SIGCONT)
        command.communicate()
    raise AssertionError("no command was caught as it wrote")


server = Server(("127.0.0.1", int(os.environ["PORT"])), Services)
threading.Thread(target=server.serve_forever, daemon=True).start()
url = f"http://127.0.0.1:{server.server_port}"
regions = [{"name": name, "feed": f"{url}/{name}"} for name in REGIONS]
pathlib.Path("regions.json").write_text(json.dumps(regions))

settings = {"PUBLISHER_URL": f"{url}/notice", "PUBLISHER_TOKEN": "placeholder-token"}
timing = ["--interval", f"{INTERVAL}s", "--deadline", f"{DEADLINE}s"]
worker = subprocess.Popen(
    [PROGRAM, "regions.json", "state", *timing], env={**os.environ, **settings}
)
frozen = None
try:
    notices.get(timeout=10)
    told = [(region, crew) for crew in CREWS for region in REGIONS]
    with concurrent.futures.ThreadPoolExecutor(50) as pool:
        lines = list(pool.map(report_twice, range(len(told)), *zip(*told)))

    # Every region is held, by the first of its reports to be recorded.
    entries = next_notice()["regions"]
    found = [(entry["status"], entry["as_of"], entry["source"]) for entry in entries]
    assert found == [("outage", OUT_AT, "crew")] * len(REGIONS), found
    expected, held = [], set()
    for number, line in enumerate(sorted(lines, key=lambda line: int(line.split(":")[0])), 1):
        assert line.startswith(f"{number}: ")
        region = line.split()[1]
        expected.append(line if region in held else f"{line} (holding)")
        held.add(region)
    assert listing() == expected

    # Reports that can't be read, even a pipe that nobody writes to, don't stop the notices.
    os.rename("state/reports", "state/aside")
    os.mkfifo("state/reports")
    assert all(entry["status"] == "outage" for entry in next_notice()["regions"])
    os.rename("state/aside", "state/reports")

    for region in REGIONS:
        report(region, "on", now(), CREWS[0])

    # Every region gets mistaken reports, and all but the first are withdrawn.
    mistakes = [(region, "out", now(), crew) for crew in CREWS[:5] for region in REGIONS]
    with concurrent.futures.ThreadPoolExecutor(50) as pool:
        kept, *others = pool.map(report, *zip(*mistakes))
        assert all(entry["status"] == "outage" for entry in next_notice()["regions"])
        list(pool.map(withdraw, others))
    found = [entry["status"] for entry in next_notice()["regions"]]
    assert found == ["outage"] + ["in_service"] * (len(REGIONS) - 1), found
    marked = {f"{kept} (holding)", *(f"{line} (withdrawn)" for line in others)}
    assert {line for line in listing() if line.endswith(")")} == marked
    withdraw(kept)

    frozen = freeze_a_writer()
    next_notice()
    assert next_notice()["status"] == "in_service"
    assert not any("(holding)" in line for line in listing())
    worker.terminate()
    assert worker.wait(timeout=2) == 0

    frozen.send_signal(signal.SIGCONT)
    line = frozen.communicate()[0].rstrip("\n")
    assert frozen.returncode == 0 and listing()[-1] == f"{line} (waiting)"
finally:
    worker.kill()
    if frozen:
        frozen.kill()

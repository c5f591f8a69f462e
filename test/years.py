#!/usr/bin/env python3
# Runs each command on years of a busy bank's journal: 500 shelves and 100,000 movements. The journal
# is written here, so this also checks the format that README.md gives.
import json
import os
import subprocess
import time

SHELVES = [f"S{n}" for n in range(500)]
ROUNDS = int(os.environ.get("ROUNDS", 100))


def table_entry(crc):
    for _ in range(8):
        crc = (crc >> 1) ^ (0x82F63B78 if crc & 1 else 0)
    return crc


TABLE = [table_entry(byte) for byte in range(256)]


def crc32c(data):
    crc = 0xFFFFFFFF
    for byte in data:
        crc = TABLE[(crc ^ byte) & 0xFF] ^ (crc >> 8)
    return crc ^ 0xFFFFFFFF


events = [{"shelves_added": SHELVES}]
for _ in range(ROUNDS):
    for shelf in SHELVES:
        for action, lots in [("deliver", ["4:1x120", "3:50"]), ("handout", ["3:50"])]:
            slip = str(len(events))
            events.append({"moved": {"action": action, "shelf": shelf, "lots": lots, "slip": slip}})

# A tenth of the handouts were corrected, and then corrected back.
for handout in range(3, len(events) + 1, 20):
    events += [{"corrected": [handout, [lot]]} for lot in ["3:5", "3:50"]]

# Every shelf but the first two has been counted. Half lack a case, and half have an extra one.
events.append("begun")
for at, shelf in enumerate(SHELVES[2:]):
    events.append({"started": [shelf, False, False]})
    events.append({"finished": [shelf, len(events), [f"4:{ROUNDS + (1 if at % 2 else -1)}x120"]]})
    events.append({"rechecked": [shelf, len(events) - 1, events[-1]["finished"][2]]})

# A hundred of the misplaced cases have been carried back. Equal gaps are paired in order of name.
# The first pair is left, since S0 has yet to be counted.
for short, over in list(zip(sorted(SHELVES[::2]), sorted(SHELVES[3::2])))[1:101]:
    events.append({"moved": {"action": {"move": short}, "shelf": over, "lots": ["4:1x120"]}})

os.mkdir("books")
with open("books/journal", "wb") as journal:
    for number, event in enumerate(events, 1):
        entry = {"number": number, "at": "2027-01-08T10:00:00Z", "boot": "old", "events": [event]}
        body = json.dumps(entry).encode()
        journal.write(b"%08x %s\n" % (crc32c(body), body))


def run(command, typed=""):
    began = time.monotonic()
    done = subprocess.run(
        [os.environ["PROGRAM"], *command.split()], input=typed, capture_output=True, text=True
    )
    print(f"{time.monotonic() - began:5.2f} s  {command}")
    assert done.returncode == 0, done.stderr
    return done.stdout


count = len(events) + 1
run("start S0")
run("handout S0 4:1x120")
assert "needs a recount" in run(f"finish S0 {count} 4:{ROUNDS - 2}x120")
assert "4:-1x120" in run(f"confirm S0 {count} --before {count + 1}")
assert "4:-1x120" in run("count S1", f"4:{ROUNDS - 1}x120\ndone\n")
assert "4:2000000x10000" in run(f"recheck S1 {count + 4} 4:1000000x10000 4:1000000x10000")
assert "agrees with the books" in run(f"recheck S1 {count + 4} 4:{ROUNDS}x120")
assert "4:-1x120" in run(f"recheck S0 {count} 4:{ROUNDS - 2}x120 --after {count + 1}")
assert run("status").count("accepted") == 500
assert "120 short" in run("close")
tables = run("report").split("Likely misplaced")[1:]
assert [table.count("4:1x120") for table in tables] == [149, 100]
assert run("stock").split()[-1] == f"{(500 * ROUNDS - 2) * 120:,}"

# The largest lot that can be written.
run("deliver S0 5:1000000x10000")
run("move S0 S1 5:1000000x10000")
run("open S1 5:1000000x10000")
assert run("stock").split()[-1] == "10,000,000,000"
largest = len(events) + 11
assert "5:-1000000x10000 on S0" in run(f"correct {largest} 6:1000000x10000 6:1000000x10000")
assert run("stock").split()[-1] == "20,000,000,000"
run(f"void {largest}")

# The very first delivery was put right by the close.
assert "already put S0 right" in run("void 2")
assert "With corrections since the close:" in run("report")
log = run("log").splitlines()
assert len(log) == len(events) + 17 and log[1].endswith(f"(voided by #{len(log) - 1})")

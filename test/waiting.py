#!/usr/bin/env python3
# Enters commands while the journal is held, with the kernel's real locks and clock.
import fcntl
import os
import subprocess
import time

PROGRAM = os.environ["PROGRAM"]
WAITERS = int(os.environ.get("WAITERS", 12))


def enter(command):
    process = subprocess.Popen([PROGRAM, *command.split()], stdout=subprocess.PIPE, text=True)

    # However slow this machine is, the next one is only entered once this has begun to wait.
    deadline = time.monotonic() + 30
    while not is_waiting(process):
        assert time.monotonic() < deadline and process.poll() is None, command
        time.sleep(0.01)
    return process


def is_waiting(process):
    with open(f"/proc/{process.pid}/status") as status:
        fields = dict(line.split(":", 1) for line in status)
    return int(fields["voluntary_ctxt_switches"]) > 50


def run(command):
    done = subprocess.run([PROGRAM, *command.split()], capture_output=True, text=True, timeout=30)
    assert done.returncode == 0, done.stderr
    return done.stdout


for command in ["add-shelf A", "deliver A 3:50", "begin"]:
    run(command)

for kind in [fcntl.LOCK_SH, fcntl.LOCK_EX]:
    count = int(run("start A --again").split()[0][1:])
    folder = os.open("books", os.O_RDONLY)
    fcntl.flock(folder, kind)
    waiters = [enter("deliver A 3:1") for _ in range(WAITERS)] + [enter(f"finish A {count} 3:50")]
    for killed in [waiters.pop(WAITERS // 2), waiters.pop(0)]:
        killed.kill()
        killed.wait()
    os.close(folder)

    receipts = [process.communicate(timeout=30)[0] for process in waiters]
    numbers = [int(receipt.split()[0][1:]) for receipt in receipts]
    assert numbers == list(range(count + 1, count + WAITERS)), numbers
    assert "needs a recount" in receipts[-1]

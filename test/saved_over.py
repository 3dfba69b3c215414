#!/usr/bin/env python3
"""Saves over a ledger of a million rows while $PROGRAM is paused in the middle of reading it.

It tries each way to hand over a file, since a simulated standard input is never one.
"""
import os
import signal
import subprocess
import time

from elevator import HEADER

SKIPPED = b"\n"


def version(kg):
    return SKIPPED + HEADER.encode() + b"".join(
        b"2026-01-01,deliver,D%07d,,A,%d,F1,12.0\n" % (n, kg) for n in range(1_000_000))


OLD, NEW = version(20000), version(30000)


def save(contents):
    with open("ledger.csv", "r+b") as file:
        file.write(contents)


def bins(name, mode, offset, pause=None):
    """Returns the exit code and the output. After `pause` seconds, the ledger is saved over."""
    with open("ledger.csv", mode, buffering=0) as file:
        file.seek(offset)
        process = subprocess.Popen([os.environ["PROGRAM"], "bins", name], stdin=file,
                                   stdout=subprocess.PIPE, stderr=subprocess.PIPE)
    try:
        if pause is not None:
            was = os.stat("ledger.csv")
            time.sleep(pause)
            os.kill(process.pid, signal.SIGSTOP)
            os.waitid(os.P_PID, process.pid, os.WSTOPPED | os.WEXITED | os.WNOWAIT)
            save(NEW)
            os.utime("ledger.csv", ns=(was.st_atime_ns, was.st_mtime_ns))  # as cp -p may
    finally:
        process.send_signal(signal.SIGCONT)
    output, errors = process.communicate()
    return process.returncode, output, errors


open("ledger.csv", "w").close()
for way in [
    ("ledger.csv", "rb", 0),
    ("/dev/stdin", "rb", 0),
    ("-", "rb", 0),
    ("-", "r+b", 0),
    ("-", "rb", len(SKIPPED)),
]:
    answers = []
    for contents in OLD, NEW:
        save(contents)
        answers.append(bins(*way))
    assert b"20000000000 kg delivered" in answers[0][1], (way, answers)
    assert b"30000000000 kg delivered" in answers[1][1], (way, answers)

    busy_count = 0
    for milliseconds in range(2, 22, 2):
        save(OLD)
        time.sleep(0.02)  # A change within one tick of the disk's clock can't be noticed.
        code, output, errors = outcome = bins(*way, pause=milliseconds / 1000)
        is_busy = code == 2 and output == b"" and errors.endswith(b": it's busy\n")
        assert is_busy or outcome in answers, (way, outcome)
        busy_count += is_busy
    print(*way, f"was busy {busy_count} times")

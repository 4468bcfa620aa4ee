#!/usr/bin/env python3
"""Runs each kind of command on five years of a busy kitchen, in which no kettle is ever cleaned.

That's the worst case for a trace, since the very first pour may be in every jar.
"""
import json
import os
import subprocess
import time
import zlib

BATCHES = 5 * 365 * 10
LOTS_PER_BATCH = 10
JARS_PER_BATCH = 50


def events():
    yield "found"
    yield {"add_kettle": "K"}
    steps = 0
    for number in range(BATCHES):
        batch = f"B{number}"
        yield {"start": [batch, "K"]}
        steps += 1
        for ingredient in range(LOTS_PER_BATCH):
            lot = f"L{number // 10}-{ingredient}"
            if number % 10 == 0:
                yield {"approve": [lot, "certificate"]}
            yield {"pour": [batch, lot]}
            steps += 1
            yield {"confirm": steps}
        yield {"finish": batch}
        steps += 1
        yield {"fill": [batch, [f"J{number}-{jar}" for jar in range(JARS_PER_BATCH)]]}
        if number < BATCHES - 1:
            yield {"release": batch}


def write_journal():
    os.mkdir("books")
    checksum = 0
    with open("books/journal", "wb") as journal:
        for event in events():
            record = {"at": "2027-01-09T00:00:00Z", "boot": "0" * 36, "user": os.getuid()}
            body = json.dumps({**record, "event": event}).encode()
            checksum = zlib.crc32(body, checksum)
            journal.write(b"%08x %s\n" % (checksum, body))
        size = journal.tell()
    with open("books/seal", "w") as seal:
        seal.write(f"{size} {checksum:08x}\n")


def run(command, exit_code=0):
    began = time.monotonic()
    arguments = [os.environ["PROGRAM"], "--journal", "books", *command.split(" ")]
    done = subprocess.run(arguments, capture_output=True, text=True, timeout=60)
    print(f"{time.monotonic() - began:5.2f} s  {command}")
    assert done.returncode == exit_code, done.stderr
    return done.stdout


write_journal()
last = BATCHES - 1
assert run("holds") == "Nothing is held or in doubt.\n"
run("withdraw L0-0 --reason forged")
run(f"release B{last}", exit_code=1)
assert "lot L0-0: NOT APPROVED" in run(f"trace jar J{last}-0")
assert run("trace lot L0-0").count("RECALL") == BATCHES - 1
assert run("holds").count("RECALL") == BATCHES - 1
assert "STOP" in run(f"fill B{last} extra")
run("approve L0\N{NO-BREAK SPACE}0 --certificate pasted", exit_code=1)
run(f"rule-out {last * (LOTS_PER_BATCH + 2) + 1} --reason mistake", exit_code=1)
run(f"was-clean {last * (LOTS_PER_BATCH + 2) + 1} --reason swabbed")
run(f"release B{last}")
assert "STOP" not in run("start next K")
assert "Go ahead" in run("scan next L1-1")
run(f"unsure {BATCHES * (LOTS_PER_BATCH + 2) + 2}")
run("add-kettle K2")
run("start other K2")
assert "Go ahead" in run("transfer next other")
run(f"unsure {BATCHES * (LOTS_PER_BATCH + 2) + 4}")
run(f"rule-in {last * (LOTS_PER_BATCH + 2) + 1} --reason unsure")
for command in ["scan next L1-1", "transfer other next"]:
    advice = run(command).splitlines()[1:]
    assert [line.split()[0] for line in advice] == ["STOP", "In"], advice
assert run("history").count("released batch") == BATCHES

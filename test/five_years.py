#!/usr/bin/env python3
"""Runs each kind of command on five years of a busy kitchen, in which no kettle is ever cleaned.

That's the worst case for a trace, since the very first pour may be in every jar. Then it
enters 2,000 steps late, and runs the commands that those affect. Last, it takes back 2,000
starts, discards a released batch, and tries a cook's cancels.
"""
import json
import os
import subprocess
import time
import zlib

BATCHES = 5 * 365 * 10
LOTS_PER_BATCH = 10
JARS_PER_BATCH = 50
LATE_STEPS = 2000
CANCELS = 2000


def events():
    yield "found"
    yield {"add_kettle": "K"}
    steps = 0
    for number in range(BATCHES):
        batch = f"B{number}"
        yield {"start": [batch, "K"]}
        steps += 1
        for ingredient in range(LOTS_PER_BATCH):
            lot = f"L{number // 10}-{ingredient}"
            if number % 10 == 0:
                yield {"approve": [lot, "certificate"]}
            yield {"pour": [batch, lot]}
            steps += 1
            yield {"confirm": steps}
        yield {"finish": batch}
        steps += 1
        yield {"fill": [batch, [f"J{number}-{jar}" for jar in range(JARS_PER_BATCH)]]}
        if number < BATCHES - 1:
            yield {"release": batch}


def finish_of(batch):
    return (batch + 1) * (LOTS_PER_BATCH + 2)


def late_events(steps):
    """Half go near the start, which moves the most steps along. Half go near the end, each before
    the one before it, which takes the longest search."""
    before = finish_of(BATCHES - 2)
    for number in range(LATE_STEPS // 2):
        early = {"work": {"pour": [f"B{number}", "L1-1"]}, "before": finish_of(number)}
        recent = {"work": {"transfer": ["B0", f"B{BATCHES - 2}"]}, "before": before}
        for entry in [early, recent]:
            yield {"late": {**entry, "reason": "paper log", "is_unsure": True}}
            steps += 1
        before = steps


def mistakes():
    for number in range(CANCELS):
        yield {"start": [f"M{number}", "K"]}
        yield {"cancel": [f"M{number}", "mistyped"]}


def add_to_journal(new_events):
    checksum = 0
    if os.path.exists("books/seal"):
        with open("books/seal") as seal:
            checksum = int(seal.read().split()[1], 16)
    with open("books/journal", "ab") as journal:
        for event in new_events:
            record = {"at": "2027-01-09T00:00:00Z", "boot": "0" * 36, "user": os.getuid()}
            body = json.dumps({**record, "event": event}).encode()
            checksum = zlib.crc32(body, checksum)
            journal.write(b"%08x %s\n" % (checksum, body))
        size = journal.tell()
    with open("books/seal", "w") as seal:
        seal.write(f"{size} {checksum:08x}\n")


def run(command, exit_code=0):
    began = time.monotonic()
    arguments = [os.environ["PROGRAM"], "--journal", "books", *command.split(" ")]
    done = subprocess.run(arguments, capture_output=True, text=True, timeout=60)
    print(f"{time.monotonic() - began:5.2f} s  {command}")
    assert done.returncode == exit_code, done.stderr
    return done.stdout


os.mkdir("books")
add_to_journal(events())
last = BATCHES - 1
assert run("holds") == "Nothing is held or in doubt.\n"
run("withdraw L0-0 --reason forged")
run(f"release B{last}", exit_code=1)
assert "lot L0-0: NOT APPROVED" in run(f"trace jar J{last}-0")
assert run("trace lot L0-0").count("RECALL") == BATCHES - 1
assert run("holds").count("RECALL") == BATCHES - 1
assert "STOP" in run(f"fill B{last} extra")
run("approve L0\N{NO-BREAK SPACE}0 --certificate pasted", exit_code=1)
run(f"rule-out {last * (LOTS_PER_BATCH + 2) + 1} --reason mistake", exit_code=1)
run(f"was-clean {last * (LOTS_PER_BATCH + 2) + 1} --reason swabbed")
run(f"release B{last}")
assert "STOP" not in run("start next K")
assert "Go ahead" in run("scan next L1-1")
run(f"unsure {BATCHES * (LOTS_PER_BATCH + 2) + 2}")
run("add-kettle K2")
run("start other K2")
assert "Go ahead" in run("transfer next other")
run(f"unsure {BATCHES * (LOTS_PER_BATCH + 2) + 4}")
run(f"rule-in {last * (LOTS_PER_BATCH + 2) + 1} --reason unsure")
for command in ["scan next L1-1", "transfer other next"]:
    advice = run(command).splitlines()[1:]
    assert [line.split()[0] for line in advice] == ["STOP", "In"], advice
assert run("history").count("released batch") == BATCHES

add_to_journal(late_events(steps=finish_of(last) + 6))
run("approve L0-0 --certificate renewed")
assert run(f"late pour B0 MIRIN --before {finish_of(0)} --reason paper").count("RECALL") == BATCHES
assert run(f"trace jar J{last}-0").count("(late, before") == 2 * LATE_STEPS + 1
assert run("trace lot MIRIN").count("RECALL") == BATCHES
assert run("holds").count("(late, before") == LATE_STEPS
assert "STOP" in run(f"fill B{last} another")
run(f"late clean K --before {finish_of(last)} --reason paper", exit_code=1)
cleaned = run(f"late clean K --before {finish_of(last - 1) + 1} --reason paper")
assert f"batch B{last}: released" in cleaned
assert "RECALL" in run(f"late transfer B0 B{last} --before {finish_of(last)} --reason paper")
assert run("history").count("(late, before") == LATE_STEPS + 3

add_to_journal([{"finish": "next"}, *mistakes()])
assert "STOP" in run("start oops K")
run("cancel oops --reason mistyped")
run("release oops", exit_code=1)
assert "STOP" in run("start right K")
trace = run("trace batch right")
assert "start batch right in kettle K: no confirmed cleaning since batch next" in trace
for report in [trace, run("holds")]:
    assert "batch M" not in report and "batch oops" not in report
assert run("trace lot MIRIN").count(": cancelled") == CANCELS + 1

run(f"discard B{last} --reason leftover", exit_code=1)
run(f"discard B{last} --reason returned --jars-destroyed")
assert f"batch B{last}: discarded after release; jars" in run("trace lot MIRIN")
run("approve UNUSED --certificate new")
run("withdraw UNUSED --reason forged")
assert run("trace lot UNUSED") == "lot UNUSED: NOT APPROVED\nIt's in no batch.\n"
add_to_journal([{"appoint": os.getuid() + 1}, {"dismiss": os.getuid()}])
run("cancel other --reason spoiled", exit_code=1)
run("cancel right --reason mistyped")

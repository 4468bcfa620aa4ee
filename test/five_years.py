#!/usr/bin/env python3
"""Runs each kind of command on five years of a busy kitchen, in which no kettle is ever cleaned.

That's the worst case for a trace, since the very first pour may be in every jar. Each test starts
from its own copy of that journal, and some add 2,000 late steps or 2,000 cancelled starts to it.
"""
import json
import os
import shutil
import subprocess
import time
import zlib

BATCHES = 5 * 365 * 10
LOTS_PER_BATCH = 10
JARS_PER_BATCH = 50
LATE_STEPS = 2000
CANCELS = 2000
LAST = BATCHES - 1  # Every batch but this one has been released.


def events():
    yield "found"
    yield {"add_kettle": "K"}
    steps = 0
    for number in range(BATCHES):
        batch = f"B{number}"
        yield {"start": [batch, "K"]}
        steps += 1
        for ingredient in range(LOTS_PER_BATCH):
            lot = f"L{number // 10}-{ingredient}"
            if number % 10 == 0:
                yield {"approve": [lot, "certificate"]}
            yield {"pour": [batch, lot]}
            steps += 1
            yield {"confirm": steps}
        yield {"finish": batch}
        steps += 1
        yield {"fill": [batch, [f"J{number}-{jar}" for jar in range(JARS_PER_BATCH)]]}
        if number < LAST:
            yield {"release": batch}


def finish_of(batch):
    return (batch + 1) * (LOTS_PER_BATCH + 2)


def start_of(batch):
    return finish_of(batch - 1) + 1


def late(work, before, is_unsure=True):
    return {"late": {"work": work, "before": before, "reason": "paper log", "is_unsure": is_unsure}}


def late_events():
    """Half go near the start, which moves the most steps along. Half go near the end, each before
    the one before it, which takes the longest search. They have to be the first steps added."""
    steps = finish_of(LAST)
    before = finish_of(LAST - 1)
    for number in range(LATE_STEPS // 2):
        yield late({"pour": [f"B{number}", "L1-1"]}, finish_of(number))
        yield late({"transfer": ["B0", f"B{LAST - 1}"]}, before)
        steps += 2
        before = steps


def mistakes():
    for number in range(CANCELS):
        yield {"start": [f"M{number}", "K"]}
        yield {"cancel": [f"M{number}", "mistyped"]}


# Tests add these to the journal to set a scene, which is quicker than a command for each.
# The first two each taint every batch.
WITHDRAWAL = {"withdraw": ["L0-0", "forged"]}
LATE_MIRIN = late({"pour": ["B0", "MIRIN"]}, before=finish_of(0), is_unsure=False)
TRANSFER_IN_DOUBT = [  # It's never confirmed, and the real machine has another boot id.
    {"start": ["next", "K"]},
    {"add_kettle": "K2"},
    {"start": ["other", "K2"]},
    {"transfer": ["next", "other"]},
]


def add_to_journal(new_events):
    checksum = 0
    if os.path.exists("books/seal"):
        with open("books/seal") as seal:
            checksum = int(seal.read().split()[1], 16)
    with open("books/journal", "ab") as journal:
        for event in new_events:
            record = {"at": "2027-01-09T00:00:00Z", "boot": "0" * 36, "user": os.getuid()}
            body = json.dumps({**record, "event": event}).encode()
            checksum = zlib.crc32(body, checksum)
            journal.write(b"%08x %s\n" % (checksum, body))
        size = journal.tell()
    with open("books/seal", "w") as seal:
        seal.write(f"{size} {checksum:08x}\n")


def run(command, exit_code=0):
    began = time.monotonic()
    arguments = [os.environ["PROGRAM"], "--journal", "books", *command.split(" ")]
    done = subprocess.run(arguments, capture_output=True, text=True, timeout=60)
    print(f"{time.monotonic() - began:5.2f} s  {command}")
    assert done.returncode == exit_code, done.stderr
    return done.stdout


def step_in(receipt):
    """The number of the step that a receipt is for."""
    return int(receipt.split(":")[0].removeprefix("step "))


def add_late_steps():
    add_to_journal([*late_events(), {"release": f"B{LAST}"}])


def add_late_steps_and_cancels():
    """Makes the largest journal here, in which every batch may have MIRIN."""
    add_late_steps()
    add_to_journal([LATE_MIRIN, *TRANSFER_IN_DOUBT, {"finish": "next"}, *mistakes()])


def test_a_withdrawal_reaches_every_batch():
    assert run("holds") == "Nothing is held or in doubt.\n"
    run("withdraw L0-0 --reason forged")
    run(f"release B{LAST}", exit_code=1)
    assert "lot L0-0: NOT APPROVED" in run(f"trace jar J{LAST}-0")
    assert run("trace lot L0-0").count("RECALL") == BATCHES - 1
    assert run("holds").count("RECALL") == BATCHES - 1
    assert "STOP" in run(f"fill B{LAST} extra")


def test_a_kettle_that_was_clean_frees_what_follows():
    add_to_journal([WITHDRAWAL])
    run(f"rule-out {start_of(LAST)} --reason mistake", exit_code=1)
    run(f"was-clean {start_of(LAST)} --reason swabbed")
    run(f"release B{LAST}")
    assert "STOP" not in run("start next K")
    pour = run("scan next L1-1")
    assert "Go ahead" in pour
    run(f"unsure {step_in(pour)}")
    run("add-kettle K2")
    run("start other K2")
    transfer = run("transfer next other")
    assert "Go ahead" in transfer
    run(f"unsure {step_in(transfer)}")
    assert run("history").count("released batch") == BATCHES


def test_a_receipt_has_both_a_stop_and_a_reminder():
    add_to_journal([WITHDRAWAL, {"was_clean": [start_of(LAST), "swabbed"]}, *TRANSFER_IN_DOUBT])
    run(f"rule-in {start_of(LAST)} --reason unsure")
    for command in ["scan next L1-1", "transfer other next"]:
        advice = run(command).splitlines()[1:]
        assert [line.split()[0] for line in advice] == ["STOP", "In"], advice


def test_every_report_has_the_late_steps():
    add_late_steps()
    add_to_journal([WITHDRAWAL])
    run("approve L0-0 --certificate renewed")
    receipt = run(f"late pour B0 MIRIN --before {finish_of(0)} --reason paper")
    assert receipt.count("RECALL") == BATCHES
    # An unsure one is listed twice: as a doubt, and as entered late.
    assert run(f"trace jar J{LAST}-0").count("(late, before") == 2 * LATE_STEPS + 1
    assert run("trace lot MIRIN").count("RECALL") == BATCHES
    assert run("holds").count("(late, before") == LATE_STEPS
    assert "STOP" in run(f"fill B{LAST} extra")


def test_a_late_cleaning_frees_a_batch_and_a_late_transfer_recalls_it():
    add_late_steps()
    add_to_journal([LATE_MIRIN])
    run(f"late clean K --before {finish_of(LAST)} --reason paper", exit_code=1)
    cleaned = run(f"late clean K --before {start_of(LAST)} --reason paper")
    assert f"batch B{LAST}: released" in cleaned
    assert "RECALL" in run(f"late transfer B0 B{LAST} --before {finish_of(LAST)} --reason paper")
    assert run("history").count("(late, before") == LATE_STEPS + 3


def test_cancelled_starts_leave_no_mark_on_the_next_batch():
    add_late_steps_and_cancels()
    assert "STOP" in run("start oops K")
    run("cancel oops --reason mistyped")
    run("release oops", exit_code=1)
    assert "STOP" in run("start right K")
    trace = run("trace batch right")
    assert "start batch right in kettle K: no confirmed cleaning since batch next" in trace
    for report in [trace, run("holds")]:
        assert "batch M" not in report and "batch oops" not in report
    assert run("trace lot MIRIN").count(": cancelled") == CANCELS + 1


def test_a_cook_only_cancels_an_empty_batch():
    add_late_steps_and_cancels()
    add_to_journal([{"start": ["empty", "K"]}])
    add_to_journal([{"appoint": os.getuid() + 1}, {"dismiss": os.getuid()}])
    run("cancel other --reason spoiled", exit_code=1)
    run("cancel empty --reason mistyped")


def test_released_jars_are_only_discarded_on_purpose():
    add_late_steps_and_cancels()
    run(f"discard B{LAST} --reason leftover", exit_code=1)
    run(f"discard B{LAST} --reason returned --jars-destroyed")
    assert f"batch B{LAST}: discarded after release; jars" in run("trace lot MIRIN")


def test_a_lot_that_no_step_has_is_looked_for_in_them_all():
    add_late_steps_and_cancels()
    run("approve L0\N{NO-BREAK SPACE}0 --certificate pasted", exit_code=1)
    run("approve UNUSED --certificate new")
    run("withdraw UNUSED --reason forged")
    assert run("trace lot UNUSED") == "lot UNUSED: NOT APPROVED\nIt's in no batch.\n"


os.mkdir("books")
add_to_journal(events())
os.rename("books", "five_years")
for name, test in list(globals().items()):
    if name.startswith("test_"):
        print(name)
        shutil.copytree("five_years", "books")
        test()
        shutil.rmtree("books")

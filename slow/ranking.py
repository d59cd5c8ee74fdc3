#!/usr/bin/env python3
"""Ranks the jobs of 100 manuals for 500 machines each, in each state that translations can be in.

It takes a few minutes, so the gate leaves it out. After `stet build`, run:

    DATA=$(mktemp -d) PORT=8091 PROGRAM=$PWD/tmp/main kit/bin/with-database slow/ranking.py
"""
import os
import sys
import tempfile
import time

sys.dont_write_bytecode = True
sys.path.append(os.path.join(os.path.dirname(os.path.abspath(__file__)), "..", "test"))
from harness import call, paragraph, running_server, translate, write
from procedures import add_machines, names, write_manuals

MAX_SECONDS = 30  # Half of what a request is allowed.
PROCEDURES = names("job", 1000)
STEPS = {f"p{i}": "Schraube anziehen. " * 10 + f"{i} [[safety]]" for i in range(12)}


def write_procedures(steps, base, kind="text"):
    for name in PROCEDURES:
        write(name, [paragraph(id, text) for id, text in steps.items()], kind, base)


def set_up():
    """No two machines have the same options, and so hardly any two have the same edition."""
    machines = names("machine", 500)
    add_machines(machines, 9)
    write_procedures(STEPS, base=0)
    write_manuals(names("manual", 100), PROCEDURES, stride=10, machines=machines, languages=["fr"])


def expect_jobs(state, manuals_held_up):
    print(f"{state}:")
    started = time.monotonic()
    jobs = call("GET", "/translation-jobs/fr")["jobs"]
    assert time.monotonic() - started < MAX_SECONDS
    assert [job["manuals_held_up"] for job in jobs] == manuals_held_up


os.chdir(tempfile.mkdtemp())
with running_server():
    set_up()
    expect_jobs("missing", [20] * 1000)

    for name in PROCEDURES:
        translate(name, {id: "Serrer la vis. " * 12 + "[[safety]]" for id in STEPS})
    expect_jobs("current", [])

    write_procedures({id: text + "!" for id, text in STEPS.items()}, base=1)
    expect_jobs("reworded", [0] * 1000)

    write_procedures(dict(zip(STEPS, reversed(STEPS.values()))), base=2)
    expect_jobs("displaced", [20] * 1000)

    write_procedures({id: text + " [[safety]]" for id, text in STEPS.items()}, base=3)
    expect_jobs("other references", [20] * 1000)

    write_procedures(STEPS, base=4, kind="warning")
    write_procedures({id: text + "!" for id, text in STEPS.items()}, base=5)
    expect_jobs("reworded and strict", [20] * 1000)

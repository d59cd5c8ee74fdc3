#!/usr/bin/env python3
"""Lists the reissues of 60 manuals for 20 machines each, and releases 500 editions in one call.

It takes a few minutes, so the gate leaves it out. After `stet build`, run:

    DATA=$(mktemp -d) PORT=8091 PROGRAM=$PWD/tmp/main kit/bin/with-database slow/reissues.py
"""
import os
import sys
import tempfile
import time
from concurrent.futures import ThreadPoolExecutor

sys.dont_write_bytecode = True
sys.path.append(os.path.join(os.path.dirname(os.path.abspath(__file__)), "..", "test"))
from harness import call, paragraph, publish, running_server, standings, translate, write
from procedures import add_machines, names, write_manuals, write_realistic_procedures

MAX_SECONDS = 5
MACHINES = names("machine", 500)
MANUALS = names("manual", 60)


def set_up():
    """Each manual has 200 of 1,000 procedures, or about 200 pages. Each procedure has two warnings."""
    procedures = names("job", 1000)
    add_machines(MACHINES, 9)
    write_realistic_procedures(procedures, shared_warning="shared")
    write_manuals(MANUALS, procedures, stride=16, machines=MACHINES[:20], languages=["de", "fr"])


def release_all(selection):
    """Releases every manual, eight at a time, and returns how many releases that made."""
    with ThreadPoolExecutor(8) as pool:
        replies = pool.map(lambda manual: call("POST", f"/manuals/{manual}/releases", selection), MANUALS)
        return sum(len(reply["released"]) for reply in replies)


def expect_reissues(language, expected):
    started = time.monotonic()
    found = standings(f"/reissues/{language}", "editions")
    assert time.monotonic() - started < MAX_SECONDS
    assert found == expected


def correct_a_warning():
    assert release_all({"languages": ["fr"]}) == 1200
    expect_reissues("fr", [])

    write("shared", [paragraph("p", "Gefahr")], "warning", base=1)
    expect_reissues("fr", [("blocked", "warnings_changed", ["shared"])] * 1200)
    translate("shared", {"p": "Danger"}, base=1, source=2)
    expect_reissues("fr", [("ready", "warnings_changed", ["shared"])] * 1200)


def most_editions():
    publish("wide", MACHINES, ["fr"], root="manual-0")
    released = call("POST", "/manuals/wide/releases", {"languages": ["fr"]})["released"]
    assert len(released) == 500
    assert call("POST", "/manuals/wide/releases", {"languages": ["fr"]})["unchanged"] == released
    assert [it["standing"] for it in call("GET", "/manuals/wide/editions")["items"]] == ["unchanged"] * 100


os.chdir(tempfile.mkdtemp())
with running_server():
    set_up()
    correct_a_warning()
    most_editions()

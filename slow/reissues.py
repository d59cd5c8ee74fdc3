#!/usr/bin/env python3
"""Lists the reissues of 60 manuals for 20 machines each, and releases 500 editions in one call.

It takes a few minutes, so the gate leaves it out. After `stet build`, run:

    DATA=$(mktemp -d) PORT=8091 PROGRAM=$PWD/tmp/main kit/bin/with-database slow/reissues.py
"""
import os
import random
import sys
import tempfile
import time
from concurrent.futures import ThreadPoolExecutor

sys.dont_write_bytecode = True
sys.path.append(os.path.join(os.path.dirname(os.path.abspath(__file__)), "..", "test"))
from harness import (
    add_machine, call, include, paragraph, publish, running_server, section, standings, translate, write,
)

MAX_SECONDS = 5
MACHINES = [f"machine-{i}" for i in range(500)]
MANUALS = [f"manual-{i}" for i in range(60)]

random.seed(1)
WORDS = ["".join(random.choices("eeennirrsstaadhulgcmobwfkzü", k=random.randint(2, 11))) for _ in range(3000)]


def sentence():
    """Its words vary, so that the database can't compress a release more than it would a real one."""
    return " ".join(random.choices(WORDS, k=27)) + " [[safety]]"


def set_up():
    """Each manual has 200 of 1,000 procedures, or about 200 pages. Each procedure has two warnings."""
    for bit in range(9):
        call("PUT", f"/options/option-{bit}", {"description": ""})
    for i, machine in enumerate(MACHINES):
        add_machine(machine, [f"option-{bit}" for bit in range(9) if i >> bit & 1])

    for name in ["shared"] + [f"warning-{i}" for i in range(1000)]:
        write(name, [paragraph("p", sentence())], "warning")
        translate(name, {"p": sentence()})

    ids = [f"p{i}" for i in range(10)]
    for i in range(1000):
        blocks = [include("shared"), include(f"warning-{i}")] + [paragraph(id, sentence()) for id in ids]
        write(f"job-{i}", [section("s", "Arbeit", blocks)])
        translate(f"job-{i}", {"s": "Travail"} | {id: sentence() for id in ids})

    for i, manual in enumerate(MANUALS):
        blocks = [section("s", "Sicherheit", label="safety")]
        blocks += [include(f"job-{(i * 16 + j) % 1000}", when={"none_of": [f"option-{j}"] if j < 9 else []})
                   for j in range(200)]
        write(manual, blocks)
        translate(manual, {"s": "Sécurité"})
        publish(manual, MACHINES[:20], ["de", "fr"])


def release_all(selection):
    """Releases every manual, eight at a time, and returns how many releases that made."""
    with ThreadPoolExecutor(8) as pool:
        replies = pool.map(lambda manual: call("POST", f"/manuals/{manual}/releases", selection), MANUALS)
        return sum(len(reply["released"]) for reply in replies)


def expect_reissues(language, expected):
    started = time.monotonic()
    found = standings(f"/reissues/{language}", "editions")
    assert time.monotonic() - started < MAX_SECONDS
    assert found == expected


def correct_a_warning():
    assert release_all({"languages": ["fr"]}) == 1200
    expect_reissues("fr", [])

    write("shared", [paragraph("p", "Gefahr")], "warning", base=1)
    expect_reissues("fr", [("blocked", "warnings_changed", ["shared"])] * 1200)
    translate("shared", {"p": "Danger"}, base=1, source=2)
    expect_reissues("fr", [("ready", "warnings_changed", ["shared"])] * 1200)


def most_editions():
    publish("wide", MACHINES, ["fr"], root="manual-0")
    released = call("POST", "/manuals/wide/releases", {"languages": ["fr"]})["released"]
    assert len(released) == 500
    assert call("POST", "/manuals/wide/releases", {"languages": ["fr"]})["unchanged"] == released
    assert [it["standing"] for it in call("GET", "/manuals/wide/editions")["items"]] == ["unchanged"] * 100


if __name__ == "__main__":
    os.chdir(tempfile.mkdtemp())
    with running_server():
        set_up()
        correct_a_warning()
        most_editions()

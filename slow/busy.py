#!/usr/bin/env python3
"""Releases large manuals in one call, while others use keys and save translations.

It takes a few minutes, so the gate leaves it out. After `stet build`, run:

    DATA=$(mktemp -d) PORT=8091 PROGRAM=$PWD/tmp/main kit/bin/with-database slow/busy.py
"""
import os
import sys
import tempfile
import time
import uuid
from concurrent.futures import ThreadPoolExecutor

sys.dont_write_bytecode = True
sys.path.append(os.path.join(os.path.dirname(os.path.abspath(__file__)), "..", "test"))
from harness import add_machine, call, include, paragraph, publish, running_server, translate, write
from procedures import names, procedure_texts, realistic_steps, write_manual, write_realistic_procedures

MACHINES = names("machine", 101)


def set_up(manual, pages, machines, languages):
    """The manual shares no module with another, and is the same for each of its machines."""
    procedures = names(f"{manual}-job", pages)
    write_realistic_procedures(procedures, f"{manual}-shared", languages)
    write_manual(manual, [include(name) for name in procedures], machines, languages)


def release_while(manual, other_work, pause, key=None):
    """Releases the whole manual. Until that's answered, does the other work, with a pause after each."""
    with ThreadPoolExecutor(1) as pool:
        reply = pool.submit(call, "POST", f"/manuals/{manual}/releases", {}, key=key)
        while not reply.done():
            other_work()
            time.sleep(pause)
        return reply.result()


def while_others_use_keys():
    def release_card():
        call("POST", f"/manuals/card/editions/{MACHINES[100]}/de/releases", status=[201], key=str(uuid.uuid4()))

    set_up("wide", 200, MACHINES[:100], ["de", "fr"])
    write("card", [paragraph("p", "Karte")])
    publish("card", [MACHINES[100]], ["de"])
    for _ in range(60):
        release_card()
    time.sleep(75)  # Postgres analyzes the small table of keys, and from then on scans it.

    reply = release_while("wide", release_card, pause=3, key="whole")
    assert len(reply["released"]) == 200
    latest = call("GET", "/releases?limit=1")
    assert call("POST", "/manuals/wide/releases", {}, key="whole") == reply
    assert call("GET", "/releases?limit=1") == latest


def while_a_translator_saves():
    is_released_after = []  # Whether the release was there once each save had been answered.

    def save():
        base = 1 + len(is_released_after)
        translate("thick-job-7", procedure_texts(f"Version {base + 1}.", realistic_steps()), base)
        is_released_after.append(bool(call("GET", "/releases?manual=thick&limit=1")["items"]))

    set_up("thick", 400, MACHINES[:20], ["de", "fr"] + [f"es-{i}" for i in range(23)])
    save()
    released = release_while("thick", save, pause=2)["released"]
    assert len(released) == 500

    version = 1 + is_released_after.count(False)
    french = [call("GET", f"/releases/{it['id']}/text") for it in released if it["language"] == "fr"]
    assert len(french) == 20 and len(set(french)) == 1 and f" Version {version}.\n" in french[0]


os.chdir(tempfile.mkdtemp())
with running_server():
    for machine in MACHINES:
        add_machine(machine)
    while_others_use_keys()
    while_a_translator_saves()

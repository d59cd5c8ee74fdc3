#!/usr/bin/env python3
"""Runs standings, reissues and whole releases on the largest inputs that the limits allow, and on two servers."""
import sys
from concurrent.futures import ThreadPoolExecutor

sys.dont_write_bytecode = True
from harness import (
    PORT, add_machine, call, include, paragraph, publish, running_server, section, standings, translate, write,
)

MACHINES = [f"machine-{i}" for i in range(500)]


def most_editions():
    """A manual with 50,000 editions, of which one call releases 500."""
    write("hot", [paragraph("p", "Heiß!")], "warning")
    publish("hot", MACHINES, ["de"] + [f"fr-{i}" for i in range(99)])
    assert call("POST", "/manuals/hot/releases", {"machines": MACHINES}, status=[400])["code"] == "too_many"
    assert len(call("POST", "/manuals/hot/releases", {"machines": MACHINES[:5]}, status=[409])["editions"]) == 495

    released = call("POST", "/manuals/hot/releases", {"languages": ["de"]})["released"]
    assert [it["machine"] for it in released] == sorted(MACHINES)
    assert standings("/manuals/hot/editions", "items") == (
        [("ready", "unchanged", [])] + [("blocked", "unreleased", [])] * 99
    )

    write("hot", [paragraph("p", "Sehr heiß!")], "warning", base=1)
    assert standings("/reissues/de", "editions") == [("ready", "warnings_changed", ["hot"])] * 500


def two_servers():
    """They don't share turns, so only the database keeps both from releasing the same change."""
    def release(port):
        return call("POST", "/manuals/race/releases", {"languages": ["de"]}, port=port)

    publish("race", MACHINES[:100], ["de"])
    with running_server(PORT + 1), ThreadPoolExecutor(4) as pool:
        for base in range(5):
            write("race", [paragraph("p", f"Fassung {base}")], "warning", base)
            replies = list(pool.map(release, [PORT, PORT + 1] * 2))
            assert sorted(len(reply["released"]) for reply in replies) == [0, 0, 0, 100]
            assert all(reply["released"] + reply["unchanged"] == release(PORT)["unchanged"] for reply in replies)


def largest_warnings():
    """Nearly 200,000 passages and 16 MB of French, all in warnings. Then there's far too much."""
    ids = [f"s{i}" for i in range(4000)]
    write("many", [paragraph(id, "Schritt") for id in ids], "warning")
    translate("many", {id: "x" * 75 for id in ids})
    write("huge", [include("many")] * 49)
    publish("huge", MACHINES[:2], ["fr"])
    assert len(call("POST", "/manuals/huge/releases", {"languages": ["fr"]})["released"]) == 2
    assert standings("/manuals/huge/editions", "items") == [("ready", "unchanged", [])] * 2

    translate("many", {id: "x" * 75 for id in ids} | {"s3999": "y"}, base=1)
    assert standings("/reissues/fr", "editions") == [("ready", "warnings_changed", ["many"])] * 2

    write("long", [paragraph("p", "Kurz")], "warning")
    translate("long", {"p": "x" * 1_000_000})
    write("many", [include("long")] * 2000, base=1)
    assert standings("/reissues/fr", "editions") == [("blocked", "unknown", [])] * 2


def most_labels():
    """Over 150,000 sections in warnings, each of which refers to its own label. Then two swap theirs."""
    def sections(part, ids):
        return [section(f"s{id}", f"[[{part}-{i}]]", label=f"{part}-{i}") for i, id in enumerate(ids)]

    parts, ids = [f"l{i}" for i in range(49)], list(range(3400))
    for part in parts:
        write(part, sections(part, ids), "warning")
    write("labels", [include(part) for part in parts])
    publish("labels", MACHINES[:2], ["de"])
    assert len(call("POST", "/manuals/labels/releases", {"languages": ["de"]})["released"]) == 2

    write("l7", sections("l7", [1, 0] + ids[2:]), "warning", base=1)
    write("labels", [include(part) for part in parts] + [paragraph("p", "Ende")], base=1)
    assert standings("/manuals/labels/editions", "items") == [("ready", "warnings_changed", ["l7"])] * 2


with running_server():
    for machine in MACHINES:
        add_machine(machine)
    most_editions()
    two_servers()
    largest_warnings()
    most_labels()

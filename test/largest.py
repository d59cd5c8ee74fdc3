#!/usr/bin/env python3
"""Runs the built server on a large catalog, and on the largest editions that the limits allow."""
import sys

sys.dont_write_bytecode = True
from harness import call, include, paragraph, publish, release, running_server, section, translate, write
from procedures import add_machines, names, write_manuals, write_procedure, write_warning


def large_catalog():
    """100 manuals for 10 machines each. Each has 200 of 1,000 procedures, or about 200 pages."""
    machines, procedures = names("machine", 10), names("job", 1000)
    add_machines(machines, 10, has_option=lambda machine, option: machine == option)
    for i in range(50):
        write_warning(f"warning-{i}", f"Gefahr {i}", f"Danger {i}")

    german, french = "Schraube anziehen. " * 10 + "[[safety]]", "Serrer la vis. " * 12 + "[[safety]]"
    for i, name in enumerate(procedures):
        write_procedure(name, [f"warning-{i // 20}"], [german] * 12, [french] * 12)

    write_manuals(names("manual", 100), procedures, stride=10, machines=machines, languages=["de", "fr"],
                  left_out_by=lambda page: [f"option-{page % 10}"])

    assert release("manual-0", "machine-0", "fr").count("Travail") == 180
    write("warning-3", [paragraph("p", "Große Gefahr")], "warning", base=1)
    jobs = call("GET", "/translation-jobs/fr")["jobs"]
    assert [(job["module"], job["manuals_held_up"], job["editions_held_up"]) for job in jobs] == [
        ("warning-3", 21, 210)
    ]
    assert call("GET", "/manuals/manual-0/editions/machine-0/fr")["translation_jobs"] == jobs
    call("POST", "/manuals/manual-0/editions/machine-0/fr/releases", status=[409])


def largest_editions():
    """Nearly 200,000 blocks, with nearly 4 MB of German and 16 MB of French."""
    title = "[[top]] und Titel 20"
    sections = [section(f"s{i}", title) for i in range(3999)]
    write("many", sections)
    translate("many", {it["id"]: "[[top]]" + "x" * 71 for it in sections})
    top = section("s", "Oben", label="top")
    write("huge", [top] + [include("many")] * 49)
    translate("huge", {"s": "Haut"})
    publish("huge", ["machine-0"], ["de", "fr"])
    assert release("huge", "machine-0", "de").endswith("\n\n195952 1 und Titel 20\n")
    assert len(release("huge", "machine-0", "fr")) > 15_000_000

    # Every one of the references is now broken.
    write("huge", [include("many")] * 49, base=1)
    assert len(call("GET", "/manuals/huge/editions/machine-0/de")["obstacles"]) == 3999

    write("huge", [top] + [include("many")] * 51, base=2)
    assert call("GET", "/manuals/huge/editions/machine-0/de")["obstacles"] == [{"type": "too_large"}]


def largest_numbers():
    """Nearly 200,000 sections with their own numbers, which all differ. Then 49 share each."""
    def write_root(numbers, base):
        chapters = [section(f"s{i}", "Titel", [include("deep")], number=number) for i, number in enumerate(numbers)]
        write("numbered", chapters + [section("top", "Titel", [], number=500, label="top")], base=base)

    write("thousand", [section(f"s{i}", "Siehe [[top]]", [], number=999 - i) for i in range(1000)])
    blocks = [section(f"s{i}", "Titel", [include("thousand")], number=i) for i in range(4)]
    for level in range(14):
        blocks = [section(f"level-{level}", "Titel", blocks, number=999)]
    write("deep", blocks)
    publish("numbered", ["machine-0"], ["de"])

    for base, numbers in enumerate([range(49), [48] * 49]):
        write_root(numbers, base)
        text = release("numbered", "machine-0", "de")
        assert text.endswith(f"\n\n48{'.999' * 14}.3.0 Siehe 500\n\n500 Titel\n")

    # Every one of the references is now ambiguous.
    write_root([500] * 49, base=2)
    assert call("GET", "/manuals/numbered/editions/machine-0/de")["obstacles"] == [
        {"type": "ambiguous_reference", "module": "thousand", "passage": f"s{i}", "label": "top",
         "number": "500", "found_in": ["numbered"] * 5}
        for i in range(1000)
    ]


STEPS = [paragraph(f"s{i}", f"Schritt Nr. {i}") for i in range(4000)]


def reorder_then_block(manual, kind, blocking_steps):
    """Nearly 200,000 passages are translated as that kind, and released as reordered text.

    Then each module gets `blocking_steps`, which has to block the French. Returns the modules.
    """
    parts = [f"{manual}-{i}" for i in range(49)]
    french = {step["id"]: "x" * 70 + str(i) for i, step in enumerate(STEPS)}
    for part in parts:
        write(part, STEPS, kind)
        translate(part, french)
        write(part, STEPS[::-1], base=1)

    write(manual, [include(part) for part in parts])
    publish(manual, ["machine-0"], ["fr"])
    assert release(manual, "machine-0", "fr").split() == list(french.values())[::-1] * len(parts)

    for part in parts:
        write(part, blocking_steps, base=2)

    obstacles = [{"type": "needs_translation", "module": part, "reason": "incomplete"} for part in parts]
    edition = f"/manuals/{manual}/editions/machine-0/fr"
    assert call("GET", edition)["obstacles"] == obstacles
    assert call("POST", f"{edition}/releases", status=[409])["obstacles"] == obstacles
    return parts


def largest_moves():
    """Ordinary text is reordered, and then all renumbered."""
    renumbered = [paragraph(f"s{i}", step["text"]) for i, step in enumerate(STEPS[::-1])]
    parts = reorder_then_block("moved", "text", renumbered)
    jobs = call("GET", "/translation-jobs/fr")["jobs"]
    assert [job["module"] for job in jobs if job["manuals"] == ["moved"]] == sorted(parts)


def largest_strict():
    """Warnings are made text, and then have one passage reworded each."""
    reorder_then_block("strict", "warning", STEPS[:-1] + [paragraph("s3999", "Anders")])


def longest_outdated():
    """The longest translation, outdated by a new reference, at as many places as there can be."""
    write("long", [paragraph("p", "Kurz")])
    translate("long", {"p": "x" * 1_000_000})
    write("long", [paragraph("p", "Siehe [[top]]")], base=1)
    write("often", [include("long")] * 4000)
    write("wordy", [section("s", "Oben", label="top")] + [include("often")] * 24)
    translate("wordy", {"s": "Haut"})
    publish("wordy", ["machine-0"], ["fr"])

    preview = call("GET", "/manuals/wordy/editions/machine-0/fr")
    assert preview["obstacles"] == [{"type": "needs_translation", "module": "long", "reason": "incomplete"}]
    assert [job["manuals"] for job in preview["translation_jobs"]] == [["wordy"]]


def largest_conditions():
    """The longest conditions there can be, on as many blocks as there can be."""
    options = ["option-0"] * 50
    when = {"all_of": options, "any_of": ["option-1"] * 49 + ["option-0"], "none_of": ["option-2"] * 50}
    write("empty", [])
    write("picky", [include("empty", when=when)] * 140)
    write("fussy", [include("picky")] * 1400)
    publish("fussy", ["machine-0"], ["de"])
    assert release("fussy", "machine-0", "de") == ""

    too_long = [include("empty", when={"all_of": options + ["option-0"]})]
    call("PUT", "/modules/too-picky", {"kind": "text", "blocks": too_long}, status=[400])


def deepest_includes():
    for level in range(48):
        write(f"level-{level}", [include(f"level-{level + 1}")])
    write("level-48", [paragraph("p", "Unten")])
    publish("level-1", ["machine-0"], ["de"])
    publish("level-0", ["machine-0"], ["de"])
    assert release("level-1", "machine-0", "de") == "Unten\n"
    assert call("GET", "/manuals/level-0/editions/machine-0/de")["state"] == "blocked"


with running_server():
    large_catalog()
    largest_editions()
    largest_numbers()
    largest_moves()
    largest_strict()
    longest_outdated()
    largest_conditions()
    deepest_includes()

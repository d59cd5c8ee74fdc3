"""Builds catalogs of manuals that share procedures, for the scripts here and in slow/.

A procedure is about a page, and refers to the section "safety" at the start of each manual.
"""
import random

from harness import add_machine, call, include, paragraph, publish, section, translate, write

random.seed(1)
WORDS = ["".join(random.choices("eeennirrsstaadhulgcmobwfkzü", k=random.randint(2, 11))) for _ in range(3000)]


def sentence():
    """Its words vary, so that the database can't compress a release more than it would a real one."""
    return " ".join(random.choices(WORDS, k=27)) + " [[safety]]"


def names(prefix, count):
    return [f"{prefix}-{i}" for i in range(count)]


def add_machines(machines, option_count, has_option=lambda machine, option: machine >> option & 1):
    """`has_option` takes their positions. By default, no two machines have the same options."""
    options = names("option", option_count)
    for option in options:
        call("PUT", f"/options/{option}", {"description": ""})
    for i, machine in enumerate(machines):
        add_machine(machine, [option for j, option in enumerate(options) if has_option(i, j)])


def write_translated(name, blocks, texts, languages, kind="text"):
    """Each language gets the same texts. The German needs none."""
    write(name, blocks, kind)
    for language in languages:
        if language != "de":
            translate(name, texts, language=language)


def write_warning(name, german, translated, languages=("fr",)):
    write_translated(name, [paragraph("p", german)], {"p": translated}, languages, "warning")


def procedure_texts(title, steps):
    return {"s": title} | {f"p{i}": text for i, text in enumerate(steps)}


def write_procedure(name, warnings, german, translated, languages=("fr",)):
    """A section that includes the warnings, and has a paragraph for each of the German steps."""
    blocks = [include(warning) for warning in warnings]
    blocks += [paragraph(f"p{i}", text) for i, text in enumerate(german)]
    write_translated(name, [section("s", "Arbeit", blocks)], procedure_texts("Travail", translated), languages)


def realistic_steps():
    return [sentence() for _ in range(10)]


def write_realistic_procedures(procedures, shared_warning, languages=("fr",)):
    """Each has the shared warning, one of its own and ten paragraphs."""
    write_warning(shared_warning, sentence(), sentence(), languages)
    for name in procedures:
        write_warning(f"{name}-warning", sentence(), sentence(), languages)
        write_procedure(name, [shared_warning, f"{name}-warning"], realistic_steps(), realistic_steps(), languages)


def write_manual(name, includes, machines, languages):
    write_translated(name, [section("s", "Sicherheit", label="safety")] + includes, {"s": "Sécurité"}, languages)
    publish(name, machines, languages)


def write_manuals(manuals, procedures, stride, machines, languages,
                  left_out_by=lambda page: [f"option-{page}"] if page < 9 else []):
    """Each has 200 of the procedures, starting `stride` further on than the one before.

    `left_out_by` gives the options whose machines don't get a page.
    """
    for i, manual in enumerate(manuals):
        includes = [include(procedures[(i * stride + page) % len(procedures)], when={"none_of": left_out_by(page)})
                    for page in range(200)]
        write_manual(manual, includes, machines, languages)

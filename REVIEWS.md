# Reviews

## 2027-01-08, of commit 074716a

One bug, which fails with an error and loses nothing. No wrong text, number, standing or job was seen.

### What was tried

All of it ran against the built server, on Postgres 15 and four cores.

- 200 random histories of 40 steps, against a model written for this review. They had own numbers,
  conditions, cycles, swapped ids and changes of kind. Previews, jobs, standings, reissues, whole
  releases and released texts all agreed.
- Odd input: 21 spellings of a `number`, nulls, repeated and misspelled fields, odd Unicode, deep
  nesting and other lists' cursors. Nine routes as a stranger, as each role and with ended tokens.
- Retries with an `Idempotency-Key`: after a 409, twelve at once, and after a kill in mid-release.
- Two servers with six callers releasing while a warning was edited. None of the 2,650 releases
  missed an answered edit, and no whole release repeated a change.
- The largest editions, 16 at once, and 500 editions with thousands of obstacles each.
- Releases of up to 500 editions while others read, edit, translate and release.

### Bug: a large whole release fails for as long as someone keeps saving one of its translations

**Input.** One server, and a fully translated manual of about 200 pages, for 20 machines and 25
languages. As in slow/reissues.py, its root includes 200 procedures, each with a title, two warnings
and ten paragraphs of 27 words. Send `POST /manuals/:manual/releases` with `{}`. Meanwhile, once a
second, save a valid French translation of one procedure, as an import of translations would.

**Right answer.** 200, with 500 editions released, as happens in 20 s when nobody is saving. Every
edition is ready throughout. README.md says of such a call, "Meanwhile, edits to their modules wait",
and only gives 503 for a call that loses to another copy of the server.

**What it did.** The saves went through without waiting for it. After about 20 s the release got 503
`it can't be done now`, and released nothing. That was so in 3 tries of 3, one with two saves a second.
With 400 pages, a save every 2 s was enough, in 4 tries of 4. With 200 pages for 50 machines and 10
languages, the saves waited and the release succeeded, so it depends on the size and on the computer.

### For the owner to decide

Each was seen, and could hurt a user, but the documents allow it. The worst come first.

1. **A warning's corrected reference makes no reissue.** A released warning says "Erst Abschnitt
   [[off]] ausführen!", but `off` is on "Einschalten" by mistake. Move the label to "Abschalten".
   The warning now prints "Abschnitt 2" and the release still says "Abschnitt 1", but the edition is
   only `behind`. The ticket compares words as written, and may only have meant to ignore renumbering.
2. **Two chapters can be released with one number,** as NOTES.md asks. Give "Wartung" 2, and `lx`
   has "2 Laser" and "2 Wartung", with no notice. Staff who say "chapter 2" can mean either.
3. **A translator can overwrite another's correction of a warning,** without having seen it. Both
   get 204, and the later text is `current`.
4. **A warning's correction can be refused during a long whole release.** With 500 editions of 500
   pages, which took 41 s, a save of their warning waited 30 s and got 503. It has to be sent again,
   and the releases have the old warning. README.md only says that edits wait. And while 20 saves
   waited for a release, the preview of an unrelated manual waited too, for 14 s.
5. **A warning can print as a bare ⚠.** A translation that's only U+2800, the blank Braille pattern,
   counts as visible. That character also lets a passage seem to begin with ⚠.
6. **A paragraph can look like the heading that a reference means.** "7 Schrauben lösen" and the
   chapter "7 Wartung" print alike, in an edition that says "Siehe 7".

These were seen too, and the owner's tickets have already accepted them:

- A new step that takes a deleted laser step's id is released as "Éteindre le laser" for a machine
  with no laser. Steps that swap ids and are reworded print each other's translations.
- Text that a warning included is changed from "Max. 10 bar" to "Max. 6 bar". Once the module around
  it is made ordinary text, the French is ready with "10 bar max."
- A warning that moves past its step leaves the edition `behind`, and an edition that its manual no
  longer lists isn't among the reissues.

# Reviews

## 2027-01-08, of commit 074716a

One bug, which fails with an error and loses nothing. No wrong text, number, standing or job was seen.

### What was tried

All of it ran against the built server, on Postgres 15 and four cores.

- 200 random histories of 40 steps, against a model written for this review. They had own numbers,
  conditions, cycles, swapped ids and changes of kind. Previews, jobs, standings, reissues, whole
  releases and released texts all agreed.
- Odd input: 21 spellings of a `number`, nulls, repeated and misspelled fields, odd Unicode, deep
  nesting and other lists' cursors. Nine routes as a stranger, as each role and with ended tokens.
- Retries with an `Idempotency-Key`: after a 409, twelve at once, and after a kill in mid-release.
- Two servers with six callers releasing while a warning was edited. None of the 2,650 releases
  missed an answered edit, and no whole release repeated a change.
- The largest editions, 16 at once, and 500 editions with thousands of obstacles each.
- Releases of up to 500 editions while others read, edit, translate and release.

### Bug: a large whole release fails for as long as someone keeps saving one of its translations

**Input.** One server, and a fully translated manual of about 200 pages, for 20 machines and 25
languages. As in slow/reissues.py, its root includes 200 procedures, each with a title, two warnings
and ten paragraphs of 27 words. Send `POST /manuals/:manual/releases` with `{}`. Meanwhile, once a
second, save a valid French translation of one procedure, as an import of translations would.

**Right answer.** 200, with 500 editions released, as happens in 20 s when nobody is saving. Every
edition is ready throughout. README.md says of such a call, "Meanwhile, edits to their modules wait",
and only gives 503 for a call that loses to another copy of the server.

**What it did.** The saves went through without waiting for it. After about 20 s the release got 503
`it can't be done now`, and released nothing. That was so in 3 tries of 3, one with two saves a second.
With 400 pages, a save every 2 s was enough, in 4 tries of 4. With 200 pages for 50 machines and 10
languages, the saves waited and the release succeeded, so it depends on the size and on the computer.

### For the owner to decide

Each was seen, and could hurt a user, but the documents allow it. The worst come first.

1. **A warning's corrected reference makes no reissue.** A released warning says "Erst Abschnitt
   [[off]] ausführen!", but `off` is on "Einschalten" by mistake. Move the label to "Abschalten".
   The warning now prints "Abschnitt 2" and the release still says "Abschnitt 1", but the edition is
   only `behind`. The ticket compares words as written, and may only have meant to ignore renumbering.
2. **Two chapters can be released with one number,** as NOTES.md asks. Give "Wartung" 2, and `lx`
   has "2 Laser" and "2 Wartung", with no notice. Staff who say "chapter 2" can mean either.
3. **A translator can overwrite another's correction of a warning,** without having seen it. Both
   get 204, and the later text is `current`.
4. **A warning's correction can be refused during a long whole release.** With 500 editions of 500
   pages, which took 41 s, a save of their warning waited 30 s and got 503. It has to be sent again,
   and the releases have the old warning. README.md only says that edits wait. And while 20 saves
   waited for a release, the preview of an unrelated manual waited too, for 14 s.
5. **A warning can print as a bare ⚠.** A translation that's only U+2800, the blank Braille pattern,
   counts as visible. That character also lets a passage seem to begin with ⚠.
6. **A paragraph can look like the heading that a reference means.** "7 Schrauben lösen" and the
   chapter "7 Wartung" print alike, in an edition that says "Siehe 7".

These were seen too, and the owner's tickets have already accepted them:

- A new step that takes a deleted laser step's id is released as "Éteindre le laser" for a machine
  with no laser. Steps that swap ids and are reworded print each other's translations.
- Text that a warning included is changed from "Max. 10 bar" to "Max. 6 bar". Once the module around
  it is made ordinary text, the French is ready with "10 bar max."
- A warning that moves past its step leaves the edition `behind`, and an edition that its manual no
  longer lists isn't among the reissues.

## 2027-01-08, second review, of commit 303c9c4

Two more bugs. Both fail with an error, and lose nothing. The code is as it was in the first review,
so that one's bug is still open. No wrong text, standing or job was seen on this build alone.

### What was tried

This looked where the first review didn't, with the built server, Postgres 15 and four cores.

- Upgrades from builds 247d714 and efe266a, one with three new servers starting at once. Releases,
  tokens and retries survived. Also an old build running beside the new one, and going back to one.
- Whole releases during work on *other* manuals, modules and languages, with and without keys.
- A whole release whose database connections were cut, whose server was frozen, whose caller left and
  retried, or whose manual was changed while it waited its turn. Each saved all or nothing.
- Up to 24,000 released editions, and up to 60,000 modules. 3,000 modules imported by 32 callers, 40
  blocked previews at once, and 60 manuals released at once.
- Manuals with no machines or languages, names such as `null` and `-`, NUL, filters, one key on
  several routes and accounts, the largest single passages, and changing a release by SQL.

### Bug 1: a whole release with an `Idempotency-Key` fails while unrelated calls use keys too

**Input.** One server, and slow/reissues.py's catalog, with `manual-0` for 100 machines in `de` and
`fr`. The manual `card` has one paragraph, and shares no module or machine with it. Release `card`'s
edition 60 times, each with a new key, and wait 75 s. Then send `POST /manuals/manual-0/releases` with
`{}` and a new key. Meanwhile another editor releases `card`'s edition every 3 s, with new keys.

**Right answer.** 200, with 200 editions released. That's what happens, in 6 s, if either caller sends
no keys. README.md recommends keys, and only gives this 503 for a second copy of the server.

**What it did.** After 24 to 27 s it got 503 `it can't be done now`, and released nothing, in 3 tries
of 3. Saving a module that no manual uses, with a key every 3 s, did the same. Unlike in the first
review's bug, nothing that the manual is made from is touched.

It failed with about 50 to 150 keys used that day, but not on a new database's first dozen, or with
330 or 2,300. With one keyed call a second, 500 editions failed too, in 3 tries of 3.

### Bug 2: a large catalog gets no reissues at all

**Input.** slow/reissues.py's catalog, with each of its 60 manuals listed for 400 machines and released
in French. Then `GET /reissues/fr`, before or after correcting the warning `shared`.

**Right answer.** An empty list before, and all 24,000 editions after. README.md gives no limit but 504
after a minute. 18,000 editions take 20 s, and slow/ranking.py ranks the jobs of 50,000.

**What it did.** In 2 to 7 s it got 507 `this needs more than a request's memory limit of 1073741824
bytes: ask for less at a time`, in 4 tries of 4. The route has no way to ask for less, though each
manual's own list of editions still works. 22,800 editions were answered. This is 20 times the
ticket's size, so it's the lesser bug, but it's within the limits.

Many modules do the same. With 120 manuals of 500 translated procedures each, none shared, the French
reissues and jobs got 507. So did the blocked preview of a one-line manual, which then shows no
obstacles. With 96 such manuals, each took about 3 s.

### For the owner to decide

Each was seen, and the documents allow it or don't speak of it. The worst come first.

1. **Going back to an older build silently loses data.** Older builds start on today's database, and
   README.md doesn't warn of that. The one before `number` (91abcf4) released "1 Wartung" for chapter
   7, and saving the module there removed the number for good. One from before strict translations
   (efe266a) forgets that a module was a warning when it saves it. Today's build then released "10 bar
   max." for "Max. 6 bar", which it had blocked before. An old server left running did the same.
2. **A dropped warning can make no reissue, if it began as a pasted ⚠.** Release a stored ordinary
   passage "⚠ Heiß!" on today's build. Make it a real warning, as README.md advises, and release the
   manual, which is `unchanged`. Then remove its include. The release says "⚠ Heiß!" and the edition
   doesn't, but it's only `behind`.
3. **An ended token can still release.** An editor's whole release was waiting its turn when their
   token was replaced. It was saved 4 s later, though that token already got 401. A call can wait for
   up to a minute, and a release can't be undone.
4. **Reissuing every manual at once leaves some out.** With the ticket's 60 manuals for 20 machines, in
   two languages, 12 of the 60 calls got 503 after a minute. README.md gives that limit. They
   released nothing, and have to be sent again.
5. **A large module can't always be saved back as it's read.** Reading adds the empty lists of each
   `when`. So 2,500 conditional paragraphs were saved as 235 KB, read as 298 KB, and then got 413.

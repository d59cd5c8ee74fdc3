# Manuals From Shared Modules

This is an HTTP service on Postgres that assembles machine manuals from shared pieces of text.

Editors write each piece once, in German, as a *module*. A module is either ordinary text or a
warning, and it can include other modules, depending on a machine's options. Its titles and paragraphs
are its *passages*, which translators translate a module at a time. A *manual* starts from one module,
and has an *edition* for each of its machines in each of its languages.

The service expands an edition, numbers its sections and resolves its cross-references. It returns the
text, or else the obstacles and the translation jobs, ranked by the manuals that they hold up. A
*release* is a copy of an edition's text that never changes. When a warning is corrected, the service
lists the *reissues*, which are the editions whose releases still carry the old one.

NOTES.md has the rules that must always hold, and some smaller ones that aren't given here.

## Running it

It needs Stet, and Postgres 14 or later. These commands build it, start it on a development database,
and wait until it answers:

    stet build
    export ADMIN_TOKEN=$(openssl rand -hex 16)
    kit/bin/with-database tmp/main &
    curl -s --retry 30 --retry-delay 1 --retry-connrefused 127.0.0.1:8080/healthz

For a database of your own, set `DATABASE_URL`. The service creates its tables itself. It listens on
`HOST` and `PORT`, which are 127.0.0.1 and 8080 unless they're set, and `HOSTS` lists its public names.
If an earlier build has used the database, read [Upgrading](#upgrading) first.

## An example

With the server running on an empty database, write a warning, and a manual that includes it for
machines with a laser:

    api() { curl -s -X "$1" "127.0.0.1:8080$2" -H "Authorization: Bearer $ADMIN_TOKEN" ${3:+--json "$3"}; echo; }

    api PUT /options/laser '{"description": "Laserkopf"}'
    api PUT /machines/lx-200 '{"options": ["laser"]}'
    api PUT /modules/beam '{"kind": "warning", "blocks": [
      {"type": "paragraph", "id": "p", "text": "Nicht in den Strahl blicken!"}]}'
    api PUT /modules/service '{"kind": "text", "blocks": [
      {"type": "paragraph", "id": "intro", "text": "Zuerst Abschnitt [[safety]] lesen."},
      {"type": "section", "id": "title", "title": "Sicherheit", "label": "safety", "blocks": [
        {"type": "include", "module": "beam", "when": {"all_of": ["laser"]}}]}]}'
    api PUT /manuals/service '{"root": "service", "machines": ["lx-200"], "languages": ["de", "fr"]}'

The French edition is blocked until both modules are translated. Then it can be released:

    api GET /manuals/service/editions/lx-200/fr
    api PUT /modules/beam/translations/fr '{"source_revision": 1, "texts": {"p": "Ne pas fixer le faisceau !"}}'
    api PUT /modules/service/translations/fr '{"source_revision": 1, "texts": {
      "intro": "Lire la section [[safety]].", "title": "Sécurité"}}'
    api POST /manuals/service/editions/lx-200/fr/releases
    api GET /releases/1/text

The last of those prints:

    Lire la section 1.

    1 Sécurité

    ⚠ Ne pas fixer le faisceau !

### From a correction to its reissue

Release the whole manual, which adds the German edition, and then correct the warning:

    api POST /manuals/service/releases '{}'
    api PUT /modules/beam '{"base_revision": 1, "kind": "warning", "blocks": [
      {"type": "paragraph", "id": "p", "text": "Schutzbrille tragen!"}]}'
    api GET /reissues/fr

The French release still has the old warning, and its edition waits for a translator:

    {"editions":[{"manual":"service","machine":"lx-200","language":"fr","state":"blocked",
      "standing":"warnings_changed","changed_warnings":["beam"],"release":1}]}

So releasing with `{}` would get 409. The German needn't wait, and the French follows once it's
translated. After that, there are no reissues:

    api POST /manuals/service/releases '{"languages": ["de"]}'
    api PUT /modules/beam/translations/fr '{"base_revision": 1, "source_revision": 2,
      "texts": {"p": "Porter des lunettes !"}}'
    api POST /manuals/service/releases '{}'
    api GET /reissues/fr

## Routes

Every route but `/healthz` needs a bearer token. The roles are `reader`, `translator`, `editor` and
`admin`, and each may do all that those before it may. A reader may use every GET.

| Route | Role | Body, or what it returns |
|-|-|-|
| `POST /accounts` | admin | `name` and `role`. Returns the `id` |
| `POST /accounts/:id/token` | admin | Returns a new `token`, and ends the last one. `ADMIN_TOKEN` stays valid |
| `PUT /options/:name` | editor | `description` |
| `PUT /machines/:name` | editor | `options`, which have to be declared, and `base_revision` |
| `PUT /modules/:name` | editor | `kind` (`text` or `warning`), `blocks` and `base_revision` |
| `PUT /manuals/:name` | editor | `root` (a module), `machines`, `languages` and `base_revision` |
| `GET /machines/:name`, `/modules/:name`, `/manuals/:name` | reader | What was saved, with its `revision` |
| `GET /options`, `/machines`, `/modules`, `/manuals` | reader | A page of `items`. Pass its `next` as `?after=` |
| `GET /modules/:name/translations/:language` | reader | Its `state` (`missing`, `outdated` or `current`), its `revision`, and each passage's German, translation and earlier German |
| `PUT /modules/:name/translations/:language` | translator | The module's current `source_revision`, `texts` for every passage's id, and `base_revision` |
| `GET /manuals/:manual/editions/:machine/:language` | reader | `state` is `ready`, with `text` and `outdated`, or `blocked`, with `obstacles` and ranked `translation_jobs` |
| `POST /manuals/:manual/editions/:machine/:language/releases` | editor | Returns the `id`, or 409 with the `obstacles`. Send an `Idempotency-Key` to retry safely |
| `GET /manuals/:manual/editions` | reader | A page of `items`, by machine and then language. Each has `manual`, `machine`, `language`, `state`, `standing`, `changed_warnings` and perhaps `release` |
| `GET /reissues/:language` | reader | `editions` in that form: those that are `warnings_changed`, and then the `unknown`, each by manual and then machine. It takes `de` too |
| `POST /manuals/:manual/releases` | editor | `machines` and `languages`. Returns `released` and `unchanged`, or 409 with the blocked `editions`. It takes an `Idempotency-Key` too |
| `GET /releases`, `/releases/:id`, `/releases/:id/text` | reader | The list is newest first, and takes `?manual=`, `machine=` and `language=` |
| `GET /translation-jobs/:language` | reader | `jobs`, each with its `module` and the `manuals` that it holds up |

## Writing and translating

### Revisions

A save of a machine, a module, a translation or a manual takes the current revision as its
`base_revision`, which is 0 or left out for a new one. It returns the new `revision`, which is one
more, even if nothing differs. Any other base gets 409 `stale_revision`, and changes nothing. Lists
show `revision` too. A missing translation is at 0, and editing the German leaves its revision alone.
Options have no revisions.

### Blocks

A module is a list of blocks, and each block's `type` is one of three:

- A `paragraph` has an `id` and a `text`.
- A `section` has an `id`, a `title` and `blocks`. It may have a `number`, and a `label`, which any
  passage can refer to as `[[label]]`.
- An `include` has a `module`. Ordinary text counts as a warning wherever a warning includes it, since
  the reader sees it as part of that warning.

Any block can have a `when`, with lists of options in `all_of`, `any_of` and `none_of`.

### A section's number

A `number` is a whole number from 0 to 999, and any other value gets 400. It's the last part of the
section's printed number on every machine, so with 7, a chapter is 7, and a section inside chapter 2
is 2.7. The sections after it under the same parent count on from there, even from other modules and
past 999, and its subsections start at 1. A `number` may leave a gap or be lower than the one before
it. Sections stay in their order, and one that the edition doesn't show doesn't count. Numbers are
taken from the German, so changing one outdates no translation and isn't a change to a warning.

Leave room for the sections before it, since a `number` can give two sections the same printed number.
If the edition refers to either, it's blocked by `ambiguous_reference`. Otherwise both are printed.

### The warning sign

Only the service puts ⚠ (U+26A0) at the start of a passage. A paragraph or a title whose first visible
character is that sign gets 400 `warning_sign`, with its id as the `field`. That goes for modules of
either kind, and for translations. The sign may stand later in a passage, and a passage may begin with
a number, though it then looks like a heading.

Some characters that look blank, such as U+2800, count as visible. So a passage can be saved that
looks empty, or that seems to begin with the sign.

### Keep a passage's id

Translations go by id, so keep a passage's id when you move it, and give a new passage a new id. A
passage is *displaced* if its German differs from the German that its id was translated from, and
either:

- its German now is exactly what another id of the module had when the translation was made, or
- the German that it was translated from is exactly what another id of the module has now.

That other id needn't be shown in the edition. An edition that shows a displaced passage is blocked
until the module is translated again. A move that this rule misses counts as a rewording. So if you
swap the ids of two ordinary steps and reword both, each prints the other's old translation, and the
edition is `ready`, with the module in `outdated`. Likewise, a new step that takes a deleted step's id
prints the deleted step's translation, even if the deleted step was only for other machines.

### A warning that's made ordinary text

An editor may change a module's kind. But a translation is *strict* if its module's kind has been
`warning` at any time since that translation was saved. It's never printed for a passage whose German
differs from the German that its id was translated from, so an edition that shows such a passage is
blocked. The module's other passages are judged as usual.

Only the module's own kind counts. Text that a warning includes is guarded while it's included, and
its outdated translation may be released once it no longer is.

## Releasing

### Obstacles

An obstacle's `type` is `missing_module`, `include_cycle`, `broken_reference`, `ambiguous_reference`,
`too_large` or `needs_translation`.

A `needs_translation` has a `reason`, which is `missing`, `outdated_warning` or `incomplete`. It's
`incomplete` if a passage is new or displaced, if its references have changed, or if it's been
reworded and its translation is strict.

An `ambiguous_reference` has the modules of the first five sections with its label in `found_in`. But
if its label is on one section, whose printed number another has too, it has that `number`, and
`found_in` is about the sections with that number.

### Releasing a whole manual

In the call's body, a list that's left out means all that the manual lists, and an empty one means
none. A name that the manual doesn't list gets 400 `not_listed`, and otherwise more than 500 editions
get 400 `too_many`. If any edition is blocked, nothing is released, and `editions` has the `machine`,
`language` and `obstacles` of each blocked one. Otherwise each that isn't `unchanged` is released. An
entry in `released` or `unchanged` has `machine`, `language` and its release's `id`. All three lists go
by machine and then language.

### Standings

An edition is compared with its latest release, and has the first `standing` that fits:

1. `unreleased`: it has no release.
2. `unchanged`: it's ready, with exactly its release's text.
3. `unknown`: its release is from before warnings were recorded, or it's blocked by
   `missing_module`, `include_cycle` or `too_large`.
4. `warnings_changed`: the warnings of the modules in `changed_warnings` have changed.
5. `behind`: anything else, whether it's ready or blocked.

A module's *warnings* are those of its own passages that the edition marks as warnings, in order and
with repeats. Only their words in the edition's language count, as written, with `[[label]]`. They've
changed if that list differs from the release's, or while one of them has no current translation. So
a warning that's added, dropped or made ordinary text counts, and so does a corrected translation.
They've also changed if a label that they refer to is no longer on exactly one section of the edition,
the same one as in the release. That has three limits, and [Upgrading](#upgrading) has more for older
releases:

- A section is known by its module and its id. So a new number or title isn't a change, even if the
  section now means something else, and a new id is one, even if it means the same.
- An edition that its manual no longer lists isn't watched, though its releases stay.
- A warning that only moves may leave its edition `behind`, which isn't among the reissues. That's
  so even if it now comes after the step that it warns of.

## Speed and limits

### Large catalogs

Ranking the jobs expands every edition in the language, and the preview of an edition that needs
translating waits for that. It takes about a second for 4,000 editions of 200 pages. Listing the
reissues takes about 2.5 s for 1,200 released editions of that size. Both get 504 after a minute.

A request that needs over 1 GiB of memory gets 507. The reissues do at 24,000 released editions of 200
pages in one language, and work at 22,000. Each manual's own list of editions still works then. With
60,000 modules, the jobs and blocked previews have been seen to get 507 too.

### Large modules

Reading a module adds the empty lists of each condition. So one that's near the limit of 256 KiB may
be too large to save back as it's read.

### While a whole manual is released

Releasing 20 editions of 200 pages takes under a second, and 500 take about 15 s. Meanwhile,
saves of the manual, its chosen machines and its modules wait, and so do single releases that share
one. So do those modules' translations in the chosen languages, and their first in any other. A save
has two minutes for that. Other requests go on, unless about 14 are waiting, which use up the
database's connections (`SQL_POOL`, 16 by default).

Calls for whole manuals take turns, so it's no faster to send several at once. One that isn't done a
minute after it arrived fails and releases nothing, as happens with over 100 or so of the largest
editions. Then choose fewer. Copies of the server don't share turns, but their calls wait for each
other if they share a manual, a machine or a module.

A whole release that's waiting its turn still goes through after its caller's token is replaced.

## Upgrading

Stop every running server before an upgrade, and keep a backup. Once this build has opened a database,
builds that store their data in an earlier form refuse to start on it, since they'd drop what they
don't know, such as a section's `number`. But one that's already running isn't stopped, and can still
do that.

All that earlier builds stored can still be read, with these differences:

- Machines, manuals and translations that were stored before they had revisions start at 1.
- A translation that was stored before translations could be strict is strict only if its module was a
  warning at the upgrade, or has been one since. Earlier kinds weren't recorded.
- A stored passage that begins with ⚠ prints as before, but its sign doesn't guard it as a warning. If
  it's ordinary text, it isn't among its release's warnings, so dropping it may make no reissue. Its
  module or translation can only be saved again without the sign, so make such a module a `warning` as
  you remove it.
- An edition whose release is from before warnings were recorded becomes `unknown` at any change to its
  text. The first start after that upgrade hashes each edition's latest release, which takes about 3 s
  for 1,200 editions of 200 pages.
- A release from before its warnings' sections were recorded is judged by their words alone, so a label
  that moves only leaves its edition `behind`.

Releasing a whole manual leaves such a release in place while its edition is `unchanged`. To record its
warnings and their sections sooner, release the edition by itself.

## What's proved, and what's tested

### Proved, for any modules and translations

These are about the rules in src/core/. That the server hands them the right rows, such as an
edition's latest release, and shows their answers, is only tested. So are the limits that make an
edition `too_large`, apart from the 16 MB of printed text. A proof says nothing of a call that panics,
which fails its request.

- **The right passages.** A ready edition has every passage that applies to its machine, in order,
  and no other. None of its includes is missing or makes a cycle. A passage is marked as a warning
  just if its module is one, or is inside one. src/core/coverage.stet defines all that.
- **Warnings.** A translated edition is only ready if each warning that it shows is up to date. That
  is, its module was translated from exactly the German passages that it has now. The same goes for
  text that a warning includes.
- **Strict translations.** A ready edition only prints a strict translation for a passage whose
  German is exactly what it was translated from. A translation is strict just if its module was a
  warning when it was translated, or has been one since.
- **The right words.** A passage is printed as its German, or in another language as the translation
  of its id. An outdated translation is never printed for a warning or a displaced passage, or if it
  refers to other sections than the German. `outdated` names just the modules whose outdated
  translations are printed. An id that's given to another step may still print the old step's words,
  as "Keep a passage's id" explains.
- **Numbers.** A section with a `number` has a printed number that ends in it. Any other counts on
  from the one before it under the same parent, or is the first and has 1. Two sections can only
  share a printed number if a `number` makes the count repeat or go back.
- **References.** In a ready edition, each cross-reference has exactly one section with its label,
  and no other section has that one's printed number.
- **The text** is exactly those words, numbers and warning marks, with each reference replaced by its
  section's number.
- **Nothing else blocks an edition.** It's ready unless it has one of the problems under
  "Obstacles". A passage only counts as displaced if it fits the definition above. A blocked edition
  that isn't too large names each module whose translation holds it up.
- **Reordering** a module's passages, with their ids and words intact, costs no passage outside a
  warning its translation, even an outdated one. So if the German edition is ready, and its modules
  have only been reordered since they were translated, the translated edition is ready too, unless
  it's too large. That doesn't cover reordering a warning, or a module that a warning includes.
- **Jobs.** A module has one job if an edition lacks its translation or uses an outdated one, and
  otherwise none. A job counts just the editions that it holds up, and names and counts each of their
  manuals once. Jobs go by the most manuals, then the most editions, and then by name. An edition
  that's too large to expand counts for no job.
- **Standings.** An edition has the `standing` and the `changed_warnings` that are defined above.
- **Reissues.** They're just the editions that are `warnings_changed` or `unknown`, in order. A
  released edition is among them if its warnings' words have changed or lack a current translation,
  unless it's ready with the very text that was released. The same goes if a label that they refer to
  is no longer on just the section that it was on, where the release recorded that. That only covers
  editions that their manuals still list, and a warning that only moves may make no reissue.

Texts and warnings are compared by their SHA-256, so the last two suppose that different words never
have the same one. The proofs about reordering and displaced passages suppose that a module's ids are
distinct, and that a translation was complete when it was made. Both are proved of what's saved.

### Proved, of the code that saves

One function writes each kind of row below, and these are about the values that it's given. What its
SQL does with them is only tested.

- A release has the text, the `outdated` and the warnings of an edition that was found ready in the
  same request. It's saved under the manual, machine and language that it was assembled for. For a
  single release, those are the ones that the request named.
- The editions of one call that releases a whole manual are assembled from one reading of the
  modules and machines, each with the translations that were read for its language. That they're the
  chosen ones, and that all are saved or none, is only tested.
- A machine, a module, a translation or a manual is only saved if the revision that was read for it is
  the caller's `base_revision`, and it's saved as the next one.
- A module is only saved if its ids are distinct. It keeps its count of the revisions that were
  warnings, which is how strict translations are known.
- A translation is only saved if the revision that was read for its module is the translator's
  `source_revision`. It records that revision's German and count, and has a text with the same
  references for each passage.
- No save skips the check that a passage doesn't begin with ⚠, and no module skips the check that its
  options are declared. That those two checks refuse what they should is only tested.

### Checked by the compiler or the database

- The compiler refuses a route that a stranger could call, unless it's a health check or a signed
  webhook.
- Released text is a copy. At run time, the database refuses to change or delete a release.
- The database also refuses any change to a machine, a manual or a translation that doesn't add one to
  its revision.

### Only tested

These are tested on the rules alone, by examples and against a slow model over random edits:

- When an edition is too large to expand.
- What obstacles other than `needs_translation` name, and that none is reported without cause.
- That well-formed passages and translations are accepted, and that a change of order alone outdates
  a translation.
- That a translation's references match the German's in any order, if each is repeated as often. The
  proofs that nothing else blocks an edition rely on that comparison.
- Standings and reissues, against a model that keeps whole texts and hashes nothing.
- That renumbered steps are blocked or say what the German says, over random rearrangements.

These are tested on the whole server with Postgres, since a proof can't see what a statement does:

- That the right rows are read and written, and that previews and lists of jobs show what the rules
  found. One test compares them with whole catalogs in memory, over random edits in two languages.
- That valid requests are accepted, and that an undeclared option is refused, as is a passage that
  isn't one visible line or begins with ⚠, or a `number` that isn't a section's or isn't 0 to 999.
- That a `number` reads back, and that changing one outdates no translation and changes no warning.
- That once an edit has been answered, no release is saved that was assembled without it.
- That machines, manuals and translations from before revisions and strictness are read as above.
- That a release's record of its warnings is stored and read back, and that one from before it, or
  from before it had sections, is read as above.
- That a build which lacks the latest migration doesn't start.
- That standings and reissues show one moment's state, and that a manual's editions are paged in order.
- That releasing a whole manual skips what's unchanged, saves nothing if an edition is blocked or a
  save fails, and releases a change once however many calls are made at once, even to two servers.
- That a whole release succeeds whatever is saved meanwhile, with keys or without, and so do the saves.
- That of several saves at once on the current revision, just one is accepted.
- Tokens and roles, other races between edits and translations, and retries.

test/largest.py runs the built server on 100 manuals for 10 machines each, and on the largest
editions. test/standings.py does that for standings and whole releases. Three more are run by hand.
slow/ranking.py ranks the jobs of 100 manuals for 500 machines each, and slow/reissues.py times the
reissues of 60 manuals for 20 machines each, and a release of 500 editions. slow/busy.py releases large
manuals while others use keys and save translations.

## Working on it

`stet prove --thorough` proves the claims, and `stet test --thorough --scripts` runs the tests. Each
script in slow/ says how to run it.

- src/core/ has the rules, as pure functions, with their proofs, their tests and the slow model.
- The rest of src/ has the routes and the tables. src/locks.stet explains how releases and edits wait
  for each other.
- src/scenes/ has the tests of the whole server, in a file for each topic. What they share is in
  src/scenes/helpers/ and src/main.fakes.
- test/ and slow/ have the scripts that run the built server. They share test/harness.py and
  test/procedures.py.

When you upgrade Stet, check `change` in src/turns.stet, which repeats some of the library's steps.

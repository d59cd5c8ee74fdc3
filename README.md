# Manuals From Shared Modules

An HTTP service on Postgres that assembles machine manuals from nested, conditional text modules.
It expands a manual for one machine and language, numbers its sections and resolves its
cross-references. It returns the text, or else the obstacles to release and the translation jobs,
ranked by the manuals that they hold up. NOTES.md has its rules, and what was decided where the
spec is silent.

## Running it

It needs Postgres 14 or later. This builds it, and starts it on a development database:

    stet build
    export ADMIN_TOKEN=$(openssl rand -hex 16)
    kit/bin/with-database tmp/main &

For a database of your own, set `DATABASE_URL`. It creates its tables itself. It listens on `HOST`
and `PORT`, which are 127.0.0.1 and 8080 unless they're set, and `HOSTS` lists its public names.

## An example

Once it's listening, write a warning, and a manual that includes it for machines with a laser:

    api() { curl -s -X "$1" "127.0.0.1:8080$2" -H "Authorization: Bearer $ADMIN_TOKEN" ${3:+--json "$3"}; echo; }

    api PUT /options/laser '{"description": "Laserkopf"}'
    api PUT /machines/lx-200 '{"options": ["laser"]}'
    api PUT /modules/beam '{"kind": "warning", "blocks": [
      {"type": "paragraph", "id": "p", "text": "Nicht in den Strahl blicken!"}]}'
    api PUT /modules/service '{"kind": "text", "blocks": [
      {"type": "paragraph", "id": "intro", "text": "Zuerst Abschnitt [[safety]] lesen."},
      {"type": "section", "id": "title", "title": "Sicherheit", "label": "safety", "blocks": [
        {"type": "include", "module": "beam", "when": {"all_of": ["laser"]}}]}]}'
    api PUT /manuals/service '{"root": "service", "machines": ["lx-200"], "languages": ["de", "fr"]}'

The French edition is blocked until both modules are translated. Then it can be released:

    api GET /manuals/service/editions/lx-200/fr
    api PUT /modules/beam/translations/fr '{"source_revision": 1, "texts": {"p": "Ne pas fixer le faisceau !"}}'
    api PUT /modules/service/translations/fr '{"source_revision": 1, "texts": {
      "intro": "Lire la section [[safety]].", "title": "Sécurité"}}'
    api POST /manuals/service/editions/lx-200/fr/releases
    api GET /releases/1/text

The last of those prints:

    Lire la section 1.

    1 Sécurité

    ⚠ Ne pas fixer le faisceau !

## Routes

Every route but `/healthz` needs a bearer token. The roles are `reader`, `translator`, `editor` and
`admin`, and each may do all that those before it may. A reader may use every GET.

| Route | Role | Body, or what it returns |
|-|-|-|
| `POST /accounts` | admin | `name` and `role`. Returns the `id` |
| `POST /accounts/:id/token` | admin | Returns a new `token`, and ends the last one |
| `PUT /options/:name` | editor | `description` |
| `PUT /machines/:name` | editor | `options`, which have to be declared |
| `PUT /modules/:name` | editor | `kind` (`text` or `warning`), `blocks`, and for an edit the current `base_revision`. Returns the new `revision` |
| `PUT /manuals/:name` | editor | `root` (a module), `machines` and `languages` |
| `GET /machines/:name`, `/modules/:name`, `/manuals/:name` | reader | What was saved |
| `GET /options`, `/machines`, `/modules`, `/manuals` | reader | A page of `items`. Pass its `next` as `?after=` |
| `GET /modules/:name/translations/:language` | reader | Its `state` (`missing`, `outdated` or `current`), and each passage's German, translation and earlier German |
| `PUT /modules/:name/translations/:language` | translator | The current `source_revision`, and `texts` for every passage's id |
| `GET /manuals/:manual/editions/:machine/:language` | reader | `state` is `ready`, with `text` and `outdated`, or `blocked`, with `obstacles` and ranked `translation_jobs` |
| `POST /manuals/:manual/editions/:machine/:language/releases` | editor | Returns the `id`, or 409 with the `obstacles`. Send an `Idempotency-Key` to retry safely |
| `GET /releases`, `/releases/:id`, `/releases/:id/text` | reader | The list is newest first, and takes `?manual=`, `machine=` and `language=` |
| `GET /translation-jobs/:language` | reader | `jobs`, each with its `module` and the `manuals` that it holds up |

**Blocks.** A `paragraph` has an `id` and a `text`. A `section` has an `id`, a `title`, `blocks` and
perhaps a `label`, which any passage can refer to as `[[label]]`. An `include` has a `module`. Any
block can have a `when`, with lists of options in `all_of`, `any_of` and `none_of`.

**Keep a passage's id when you move it.** Translations go by id, so don't renumber, and give a new
passage a new id. A passage is *displaced* if its German differs from the German that its id was
translated from, and either:

- its German now is exactly what another id of the module had when the translation was made, or
- the German that it was translated from is exactly what another id of the module has now.

That other id needn't be shown in the edition. An edition that shows a displaced passage is blocked
until the module is translated again. A move that this rule misses counts as a rewording. So if you
swap the ids of two ordinary steps and reword both, each prints the other's old translation, and the
edition is `ready`, with the module in `outdated`.

**Obstacles.** An obstacle's `type` is `missing_module`, `include_cycle`, `broken_reference`,
`ambiguous_reference`, `too_large` or `needs_translation`. The last has a `reason`: `missing`,
`outdated_warning`, or `incomplete` if a passage is new or displaced, or its references have
changed.

## What's proved, and what's tested

Proved, for every catalog of modules and translations:

- A translated edition is never ready unless each warning that it prints has a translation that was
  made from exactly the German passages that the warning has now.
- A translated edition is never ready if it shows a displaced passage.
- In an edition that's ready, each cross-reference has exactly one section with its label, and the
  number that's looked up for it is that section's.
- Only one function writes releases, and it's only given the text of an edition that was found
  ready in the same request.
- The list of jobs is in order of each job's count of manuals held up.

Only tested, against a slow model over random histories of edits and translations:

- What the proofs start from: which blocks a machine gets, which ordinary text is inside a warning,
  listing a module's passages, recording them with a translation, and finding a passage's references.
- That section numbers are right and distinct, that the text is printed as it should be, and that an
  edition with no obstacle is ready.
- That no other passage is taken for a displaced one.
- Which jobs there are, and their counts.

Only tested, against the German edition over random rearrangements: ordinary passages that are
reordered with their ids stay ready, and renumbered ones are blocked or say what the German says.

Only tested, on the whole server with Postgres: loading the right rows, roles, refusing work on an
old revision, races between edits, translations and releases, and retries. Released text is a copy,
and the database checks on every write that no release is changed or deleted. test/largest.py runs
the built server on 100 manuals for 10 machines each, and on the largest editions.

// Reads from the database what editions are made from, and what they're compared with.
import error
import json
import sql { Row }
import server/db { Tx }
import server/http
import ./access
import ./core/catalog { Catalog, Plan }
import ./core/content { Content }
import ./core/names { Name }
import ./core/outline
import ./core/standing { Released }
import ./core/translation { Translation }
import ./core/warnings { Digest, Digests }
import ./machines
import ./manuals
import ./modules

// For the routes that read a catalog. The largest edition is read and assembled in about a quarter
// of a second, and a whole language can hold far more than one edition.
pub const limits = http.Options { cpu: 2s, memory: 1 << 30, time_limit: 60s }

// The catalog has one plan. Fails with 404 unless the manual lists that machine and that language.
pub fn one_edition(edit tx: Tx, manual: Name, machine: Name, language: Name) -> Catalog {
  // The catalog's translations are those that were read for the language that it names.
  claim if succeeds {
    result.language == language and any translations_of(_, _, asked) returned loaded {
      asked == language and identical(loaded, result.translations)
    }
  }

  found = manuals.find(edit tx, manual)
  if not (found.machines.has(machine) and found.languages.has(language)) {
    fail error.not_found("the manual isn't published for that machine and language")
  }

  catalog_of(edit tx, [Plan { manual, root: found.root, machine }], language)
}

// The catalog has a plan for each of those machines. It's in German until it's switched.
pub fn one_manual(edit tx: Tx, manual: manuals.Manual, for_machines: [Name]) -> Catalog {
  plans = names.distinct(for_machines)
    .map(machine => Plan { manual: manual.name, root: manual.root, machine })
  catalog_of(edit tx, plans, names.german)
}

pub fn switch_language(edit tx: Tx, edit catalog: Catalog, language: Name) {
  claim identical(catalog.modules, old catalog.modules)
    and identical(catalog.options, old catalog.options)
    and catalog.plans == old catalog.plans
  claim if succeeds {
    catalog.language == language and any translations_of(_, _, asked) returned loaded {
      asked == language and identical(loaded, catalog.translations)
    }
  }

  catalog.translations = translations_of(edit tx, catalog.modules.keys(), language)
  catalog.language = language
}

// The catalog has a plan for each edition that's published in the language.
pub fn whole_language(edit tx: Tx, language: Name) -> Catalog {
  published =
    tx.all<manuals.Manual>("select * from {access.manuals()} where {language} = any(languages)")

  var plans = List<Plan>()
  for manual in published {
    for machine in manual.machines {
      plans.push(Plan { manual: manual.name, root: manual.root, machine })
    }
  }

  catalog_of(edit tx, plans, language)
}

fn catalog_of(edit tx: Tx, take plans: List<Plan>, language: Name) -> Catalog {
  options = machines.options_of(edit tx, names.distinct(plans.map(plan => plan.machine)))
  sources = modules_under(edit tx, plans.map(plan => plan.root))
  translations = translations_of(edit tx, sources.keys(), language)
  Catalog { language, plans, options, modules: sources, translations }
}

// Follows includes a level at a time, whatever their conditions, as deep as an outline can go.
fn modules_under(edit tx: Tx, roots: [Name]) -> Map<Name, Content> {
  var found = Map<Name, Content>(), wanted = names.distinct(roots)
  for _ in 0..outline.max_levels {
    if wanted.is_empty() { break }

    var included = List<Name>()
    for row in tx.all<modules.Stored>(
      "select * from {access.modules()} where name = any({wanted})"
    ) {
      source = row.decode()
      included.append(source.modules_included())
      found[row.name] = source
    }

    wanted = names.distinct(included).filter(name => not found.has(name))
  }

  found
}

data Translated is Row { module: Name, content: json.AsText<Translation> }

fn translations_of(edit tx: Tx, wanted: [Name], language: Name) -> Map<Name, Translation> {
  rows = tx.all<Translated>("""
    select module, content from {access.translations()}
    where language = {language} and module = any({wanted})
    """)

  Map.of(rows, row => (row.module, row.content.value))
}

data Latest is Row {
  plan: Plan,
  id: Int,
  text_digest: Digest,
  warning_digests: json.AsText<Digests>?,
}

// Returns the latest release in the language of each plan that has one. A manual is locked while
// it's released, so its latest release has the highest id. The text is only read if an earlier
// build released it after the upgrade.
pub fn latest_releases(edit tx: Tx, plans: [Plan], language: Name) -> Map<Plan, Released> {
  rows = tx.all<Latest>("""
    select plan.manual, plan.root, plan.machine, latest.id, latest.warning_digests,
      coalesce(
        latest.text_digest,
        (select text_digest from {access.earlier_digests()} where release = latest.id),
        sha256(convert_to(latest.text, 'UTF8'))
      ) as text_digest
    from unnest(
      {plans.map(plan => plan.manual)}::text[],
      {plans.map(plan => plan.root)}::text[],
      {plans.map(plan => plan.machine)}::text[]
    ) plan (manual, root, machine)
    cross join lateral (
      select * from {access.releases()}
      where manual = plan.manual and machine = plan.machine and language = {language}
      order by id desc limit 1
    ) latest
    """)

  Map.of(
    rows,
    row => (
      row.plan,
      Released { id: row.id, text_digest: row.text_digest, warnings: row.warning_digests?.value },
    ),
  )
}

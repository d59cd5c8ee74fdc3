// Reads from the database what editions are made from.
import error
import json
import sql { Row }
import server/db { Tx }
import server/http
import ./access
import ./core/catalog { Catalog, Plan }
import ./core/content { Content }
import ./core/names { Name }
import ./core/outline
import ./core/translation { Translation }
import ./machines
import ./manuals
import ./modules

// For the routes that read a catalog. The largest edition is read and assembled in about a quarter
// of a second, and a whole language can hold far more than one edition.
pub const limits = http.Options { cpu: 2s, memory: 1 << 30, time_limit: 60s }

// The catalog has one plan. Fails with 404 unless the manual lists that machine and that language.
pub fn one_edition(edit tx: Tx, manual: Name, machine: Name, language: Name) -> Catalog {
  // The catalog's translations are those that were read for the language that it names.
  claim if succeeds {
    result.language == language and any translations_of(_, _, asked) returned loaded {
      asked == language and identical(loaded, result.translations)
    }
  }

  found = manuals.find(edit tx, manual)
  if not (found.machines.has(machine) and found.languages.has(language)) {
    fail error.not_found("the manual isn't published for that machine and language")
  }

  catalog_of(edit tx, [Plan { manual, root: found.root, machine }], language)
}

// The catalog has a plan for each edition that's published in the language.
pub fn whole_language(edit tx: Tx, language: Name) -> Catalog {
  published =
    tx.all<manuals.Manual>("select * from {access.manuals()} where {language} = any(languages)")

  var plans = List<Plan>()
  for manual in published {
    for machine in manual.machines {
      plans.push(Plan { manual: manual.name, root: manual.root, machine })
    }
  }

  catalog_of(edit tx, plans, language)
}

fn catalog_of(edit tx: Tx, take plans: List<Plan>, language: Name) -> Catalog {
  options = machines.options_of(edit tx, names.distinct(plans.map(plan => plan.machine)))
  sources = modules_under(edit tx, plans.map(plan => plan.root))
  translations = translations_of(edit tx, sources.keys(), language)
  Catalog { language, plans, options, modules: sources, translations }
}

// Follows includes a level at a time, whatever their conditions, as deep as an outline can go.
fn modules_under(edit tx: Tx, roots: [Name]) -> Map<Name, Content> {
  var found = Map<Name, Content>(), wanted = names.distinct(roots)
  for _ in 0..outline.max_levels {
    if wanted.is_empty() { break }

    var included = List<Name>()
    for row in tx.all<modules.Stored>(
      "select * from {access.modules()} where name = any({wanted})"
    ) {
      source = row.decode()
      included.append(source.modules_included())
      found[row.name] = source
    }

    wanted = names.distinct(included).filter(name => not found.has(name))
  }

  found
}

data Translated is Row { module: Name, content: json.AsText<Translation> }

fn translations_of(edit tx: Tx, wanted: [Name], language: Name) -> Map<Name, Translation> {
  rows = tx.all<Translated>("""
    select module, content from {access.translations()}
    where language = {language} and module = any({wanted})
    """)

  Map.of(rows, row => (row.module, row.content.value))
}

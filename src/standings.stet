// Shows how editions stand against their latest releases.
import json { Json }
import sql { Row }
import server/db { Page, Tx }
import server/http { SignedIn }
import server/owned
import server/verbs { Verbs }
import ./core/catalog { Catalog, Plan }
import ./core/draft { Draft }
import ./core/names { Language, Name }
import ./core/standing { Report }
import ./loading
import ./manuals

pub fn add_routes(edit router: http.Router<Text>) {
  router.with(loading.limits, group => {
    group.query("GET /manuals/:manual/editions", list_editions)
    group.read("GET /reissues/:language", list_reissues)
  })
}

// One of a manual's editions.
pub data Choice is Row { machine: Name, language: Name }

// Visits the chosen editions of the manual that `catalog` was read for, a language at a time. Only
// one language's translations and one edition's text are in memory at once.
pub fn survey<E>(
  edit tx: Tx,
  edit catalog: Catalog,
  chosen: [Choice],
  visit: fn(edit Tx, Plan, Report, Draft) fails E,
) {
  wanted = Set.of(chosen)
  for language in names.distinct(chosen.map(choice => choice.language)) {
    loading.switch_language(edit tx, edit catalog, language)
    wording = catalog.wording()
    for plan in catalog.plans {
      if not wanted.has(Choice { machine: plan.machine, language }) { continue }

      // A statement for each edition lets other requests run, and keeps the database from ending
      // the transaction as idle.
      latest = loading.latest_releases(edit tx, [plan], language)
      drafted = draft.of(catalog, wording, plan)
      visit(edit tx, plan, standing.report(plan, language, drafted, latest.get(plan)), drafted)
    }
  }
}

fn list_editions(
  _: SignedIn<Text>,
  edit tx: Tx,
  manual: Name,
  paging: owned.Wanted<100>,
) -> Page<Report> {
  found = manuals.find(edit tx, manual)

  // "C" sorts by bytes, whatever the database's own order is.
  listed: sql.Rows<Choice> = """
    select machine collate "C" as machine, language collate "C" as language
    from unnest({found.machines}::text[]) machine, unnest({found.languages}::text[]) language
    """

  page = tx.page<Choice>(listed, "machine, language", paging.page())
  var catalog = loading.one_manual(edit tx, found, page.items.map(choice => choice.machine))
  var items = List<Report>()
  survey(edit tx, edit catalog, page.items, (_, _, report, _) => items.push(report))
  items.sort_by(report => (report.machine[..], report.language[..]))
  Page { items, next: page.next }
}

data Reissues is Json { editions: List<Report> }

fn list_reissues(_: SignedIn<Text>, request: http.Request, language: Language) -> Reissues {
  (catalog, releases) = db.snapshot(tx => {
    published = loading.whole_language(edit tx, language)
    latest = loading.latest_releases(edit tx, published.plans, language)
    (published, latest)
  })

  Reissues { editions: request.compute(() => standing.reissues(catalog, releases)) }
}

// Ranks the modules that need translating by the manuals that they hold up.
import json { Json }
import ./catalog { Catalog, Plan }
import ./names { Name }
import ./outline { Line, Outline }
import ./wording { Wording }

// `manuals` names those that are held up. Outdated ordinary text is a job that may hold up none.
pub data Job is Json {
  module: Text,
  manuals_held_up: Size,
  editions_held_up: Size,
  manuals: List<Name>,
}

// A count can only be claimed of calls that don't panic, which is all that `returns _` asks.
spec fn lacks_words(module: Str, lines: [Line], wording: Wording) -> Bool {
  any line in lines {
    line.module == module and wording.of(line) returns _ and wording.of(line) is :lacking(_)
  }
}

spec fn needs_work(module: Str, lines: [Line], wording: Wording) -> Bool {
  any line in lines {
    line.module == module and wording.of(line) is not :current(_)
  }
}

spec fn is_wanted(module: Str, plans: [Plan], catalog: Catalog) -> Bool {
  any plan in plans {
    needs_work(module, catalog.expand(plan).lines, catalog.wording())
  }
}

spec fn is_held_up(plan: Plan, module: Str, catalog: Catalog) -> Bool {
  catalog.expand(plan) returns _
    and catalog.wording() returns _
    and lacks_words(module, catalog.expand(plan).lines, catalog.wording())
}

// The manual of each of those editions that the module holds up.
spec fn held_up_by(module: Str, plans: [Plan], catalog: Catalog) -> [Name] {
  plans.filter(plan => is_held_up(plan, module, catalog)).map(plan => plan.manual)
}

// Returns a job for each module whose words are lacking or outdated in one of the catalog's
// editions.
pub fn ranked(catalog: Catalog) -> List<Job> {
  // No job waits behind one that holds up fewer manuals.
  claim every at in 1..result.size { result[at - 1].manuals_held_up >= result[at].manuals_held_up }

  // The number of editions breaks a tie, and then the module's name.
  claim every at in 1..result.size {
    (first, second) = (result[at - 1], result[at])
    first.manuals_held_up > second.manuals_held_up
      or first.editions_held_up > second.editions_held_up
      or (first.editions_held_up == second.editions_held_up and first.module <= second.module)
  }

  // A module has one job if an edition needs work on it, and otherwise none.
  claim result.all_distinct(job => job.module)
  claim every module: Text {
    (any job in result { job.module == module }) == is_wanted(module, catalog.plans, catalog)
  }

  // A job counts each edition that it holds up, and names and counts each of their manuals once.
  claim every job in result {
    editions = held_up_by(job.module, catalog.plans, catalog)
    job.editions_held_up == editions.size
      and job.manuals_held_up == job.manuals.size
      and job.manuals.all_distinct(manual => manual)
      and every manual: Name { job.manuals.has(manual) == editions.has(manual) }
  }

  wording = catalog.wording()
  var waiting = Map<Text, List<Name>>()  // By module, the manual of each edition that it holds up.
  for at, plan in catalog.plans {
    invariant every module: Text { is_tallied(waiting, module, catalog.plans[..at], catalog) }

    needed = to_translate(catalog.expand(plan), wording)

    // This plan adds its manual to the modules that hold it up. Saying so shortens the search.
    prove every module: Text {
      held_up_by(module, catalog.plans[..at + 1], catalog)
        == held_up_by(module, catalog.plans[..at], catalog)
          + if needed.get(module) == true { [plan.manual] } else { [] }
    }

    for module, holds_up in needed {
      invariant every other: Text {
        if _rest.has(other) {
          is_tallied(waiting, other, catalog.plans[..at], catalog)
        } else {
          is_tallied(waiting, other, catalog.plans[..at + 1], catalog)
        }
      }

      edit editions = waiting.get_or_insert(module, [])
      if holds_up { editions.push(plan.manual) }
    }
  }

  most_urgent_first(waiting.map((module, editions) => {
    manuals = names.distinct(editions)
    Job { module, manuals_held_up: manuals.size, editions_held_up: editions.size, manuals }
  }))
}

spec fn is_tallied(
  waiting: Map<Text, List<Name>>,
  module: Str,
  plans: [Plan],
  catalog: Catalog,
) -> Bool {
  waiting.has(module) == is_wanted(module, plans, catalog)
    and (waiting.get(module) else []) == held_up_by(module, plans, catalog)
}

// Says of each module that needs work whether it holds up this edition.
fn to_translate(expanded: Outline, wording: Wording) -> Map<Text, Bool> {
  claim every module: Text {
    result.has(module) == needs_work(module, expanded.lines, wording)
      and (result.get(module) else false) == lacks_words(module, expanded.lines, wording)
  }

  var holds_up = Map<Text, Bool>()
  for at, line in expanded.lines {
    invariant every module: Text {
      holds_up.has(module) == needs_work(module, expanded.lines[..at], wording)
        and (holds_up.get(module) else false) == lacks_words(module, expanded.lines[..at], wording)
    }

    match wording.of(line) {
      :current(_) => {}
      :outdated(_) => _ = holds_up.get_or_insert(line.module, false)
      :lacking(_) => holds_up[line.module] = true
    }
  }

  holds_up
}

fn most_urgent_first(jobs: [Job]) -> List<Job> {
  jobs.sorted_by(job => (-job.manuals_held_up, -job.editions_held_up, job.module[..]))
}

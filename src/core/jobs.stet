// Ranks the modules that need translating by the manuals that they hold up.
import json { Json }
import ./catalog { Catalog }
import ./names { Name }
import ./outline { Outline }
import ./wording { Wording }

// `manuals` names those that are held up. Outdated ordinary text is a job that may hold up none.
pub data Job is Json {
  module: Text,
  manuals_held_up: Size,
  editions_held_up: Size,
  manuals: List<Name>,
}

// Returns a job for each module whose words are lacking or outdated in one of the catalog's
// editions.
pub fn ranked(catalog: Catalog) -> List<Job> {
  // No job waits behind one that holds up fewer manuals.
  claim every at in 1..result.size { result[at - 1].manuals_held_up >= result[at].manuals_held_up }

  wording = catalog.wording()
  var waiting = Map<Text, List<Name>>()  // By module, the manual of each edition that it holds up.
  for plan in catalog.plans {
    for module, holds_up in to_translate(catalog.expand(plan), wording) {
      edit editions = waiting.get_or_insert(module, [])
      if holds_up { editions.push(plan.manual) }
    }
  }

  most_urgent_first(waiting.map((module, editions) => {
    manuals = names.distinct(editions)
    Job { module, manuals_held_up: manuals.size, editions_held_up: editions.size, manuals }
  }))
}

// Says of each module that needs work whether it holds up this edition.
fn to_translate(expanded: Outline, wording: Wording) -> Map<Text, Bool> {
  var holds_up = Map<Text, Bool>()
  for line in expanded.lines {
    match wording.of(line) {
      :current(_) => {}
      :outdated(_) => _ = holds_up.get_or_insert(line.module, false)
      :lacking(_) => holds_up[line.module] = true
    }
  }

  holds_up
}

fn most_urgent_first(jobs: [Job]) -> List<Job> {
  jobs.sorted_by(job => (-job.manuals_held_up, -job.editions_held_up, job.module[..]))
}

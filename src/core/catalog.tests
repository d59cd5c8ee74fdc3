// Compares editions and jobs with the slow model, over random histories of edits and translations.
import random
import ./histories { edit_module, module_names, random_catalog, translate }
import ./jobs
import ./model { Expected, Seen, model_edition }
import ./obstacles { Obstacle }

fn as_problem(obstacle: Obstacle) -> Text {
  match obstacle {
    :missing_module(missing) => "no module {missing.module}"
    :include_cycle(cycle) => "cycle {cycle.module}"
    :broken_reference(it) | :ambiguous_reference(it) =>
      "reference {it.module} {it.passage} {it.label}"
    :needs_translation(needed) => "translate {needed.module}"
    :too_large => "too large"
  }
}

// Returns the verdict of each plan.
fn compare(catalog: Catalog, seen: Seen) -> List<Verdict> {
  expected = catalog.plans.map(plan => model_edition(catalog, seen, plan))
  verdicts = catalog.plans.map(plan => catalog.assemble(plan))
  for at, verdict in verdicts {
    match verdict {
      :blocked(found) =>
        expect not found.is_empty() and Set.of(found.map(as_problem)) == expected[at].problems
      :ready(ready) => expect expected[at]
        == Expected { text: ready.text, problems: Set(), outdated: Set.of(ready.outdated) }
    }
  }

  var queue = List<(Int, Int, Text)>()
  for name in module_names {
    var waiting = List<Name>()
    for at, plan in catalog.plans {
      if expected[at].problems.has("translate {name}") { waiting.push(plan.manual) }
    }

    if waiting.size > 0 or expected.any(edition => edition.outdated.has(name)) {
      queue.push((-Set.of(waiting).size, -waiting.size, name))
    }
  }

  expect jobs.ranked(catalog).map(job => (-job.manuals_held_up, -job.editions_held_up, job.module))
    == queue.sorted()
  verdicts
}

fn run_history(seed: u64) -> List<Verdict> {
  var rng = random.new(seed), seen = Seen(), verdicts = List<Verdict>()
  var catalog = random_catalog(edit rng, edit seen)
  for _ in 0..30 {
    module = rng.below(module_names.size)
    if rng.below(4) == 0 {
      edit_module(edit rng, edit catalog, edit seen, module)
    } else {
      translate(edit catalog, edit seen, module_names[module])
    }

    verdicts.append(compare(catalog, seen))
  }

  verdicts
}

test "editions and jobs agree with the model, over histories that reach every outcome" {
  set_time_limit(120s)
  var verdicts = List<Verdict>()
  for seed in 0..200 { verdicts.append(run_history(u64(seed))) }

  ready = verdicts.filter_map(verdict => if verdict is :ready(it) { some(it) } else { none })
  expect ready.count(it => it.text.contains("⚠")) >= 100
  expect ready.count(it => not it.outdated.is_empty()) >= 100
  expect ready.count(it => it.text.contains(" 1.1)")) >= 10  // A reference to a subsection.
  expect ready.count(it => it.text.contains(" 0)")) >= 10  // One to a section with its own number.

  found = verdicts.flat_map(verdict => if verdict is :blocked(all) { copy all } else { [] })
  expect found.any(it => it is :missing_module(_)) and found.any(it => it is :include_cycle(_))
  expect found.any(it => it is :broken_reference(_))
    and found.any(it => it is :ambiguous_reference(_))
  expect found.count(it => it is :ambiguous_reference(to) and to.number is not none) >= 10
  for reason in obstacles.Gap.all {
    expect found.any(it => it is :needs_translation(needed) and needed.reason == reason)
  }
}

// Compares standings and reissues with a slow model, over random histories of edits and releases.
// The model keeps a release's whole text, all its lines and the words of its warnings, and hashes
// nothing.
import random { Rng }
import ./content { Block, Section }
import ./histories { edit_module, module_names, pick, random_catalog, some_options, translate }
import ./model {
  Seen, Shown, Sight, all_passages, in_french, labels, model_edition, model_expansion,
}
import ./samples
import ./translation

// ## The model

// The module and the words of each warning. The words are none if there's no current translation.
type Said = List<(Text, Text?)>

data Kept { id: Int, text: Text, shown: List<Shown>, said: Said, recorded: Recorded }

// What the build that made a release recorded of its warnings.
type Recorded = nothing | words | words_and_sections

fn model_warnings(catalog: Catalog, seen: Seen, plan: Plan) -> Said {
  var said = Said()
  for line in model_expansion(catalog, plan).shown.filter(line => line.in_warning) {
    now = all_passages(catalog.modules[line.module].blocks)
    is_current = (seen.get(line.module) else Sight {}).passages == now
    said.push((line.module, if is_current { some(in_french(line.german)) } else { none }))
  }

  said
}

// The module and the id of each section that has the label.
fn labeled(shown: [Shown], label: Name) -> List<(Text, Text)> {
  shown.filter(line => line.label == label).map(line => (copy line.module, copy line.id))
}

fn model_redirected(module: Str, then: [Shown], now: [Shown]) -> Bool {
  labels.any(label => {
    now.any(
      line => line.module == module and line.in_warning and line.german.contains("[[{label}]]")
    ) and (labeled(now, label).size != 1 or labeled(now, label) != labeled(then, label))
  })
}

fn model_report(catalog: Catalog, seen: Seen, plan: Plan, latest: Kept?) -> Report {
  expected = model_edition(catalog, seen, plan)
  is_ready = expected.problems.is_empty()
  is_broken = expected.problems.any(it => it.starts_with("cycle") or it.starts_with("no module"))
  (now, then) = (model_warnings(catalog, seen, plan), latest?.said else [])
  changed = module_names.map(name => Text(name)).filter(name => {
    now.has((name, none))
      or now.filter(it => it.0 == name) != then.filter(it => it.0 == name)
      or (latest is some(kept)
        and kept.recorded == :words_and_sections
        and model_redirected(name, kept.shown, model_expansion(catalog, plan).shown))
  })

  found: Standing = match latest {
    none => :unreleased
    some(kept) if is_ready and kept.text == expected.text => :unchanged
    some(kept) if kept.recorded == :nothing or is_broken => :unknown
    else => if changed.size > 0 { :warnings_changed } else { :behind }
  }

  Report {
    manual: plan.manual,
    machine: plan.machine,
    language: "fr",
    state: if is_ready { :ready } else { :blocked },
    standing: found,
    changed_warnings: if found == :warnings_changed { changed } else { [] },
    release: latest?.id,
  }
}

// ## The comparison

fn change_anything(edit rng: Rng, edit catalog: Catalog, edit seen: Seen) {
  module = rng.below(module_names.size)
  match rng.below(8) {
    0 | 1 => edit_module(edit rng, edit catalog, edit seen, module)
    2 => catalog.options["machine-{rng.below(6)}"] = Set.of(some_options(edit rng))
    else => translate(edit catalog, edit seen, module_names[module])
  }
}

// Keeps the words of every warning, and draws the sections anew. "m1" and "m2" have warnings that
// refer to a label each, and "m3" and "m4" have sections with the same ids. "m0" has a reference
// that isn't in a warning, and may include "m4" twice.
fn change_sections(edit rng: Rng, edit catalog: Catalog, edit seen: Seen) {
  sections = List.filled_by(
    2,
    _ => ["a", "b", "c"].filter(_ => rng.below(4) > 0).map(id => Block.section(Section {
      id,
      title: "Titel{rng.below(2)}",
      label: if rng.below(2) == 0 { some(pick(edit rng, labels)) } else { none },
      number: if rng.below(4) == 0 { some(some(rng.below(4))) } else { none },
    })),
  )

  parts = ["m1", "m3", "m4"].map(name => samples.include(name))
  optional = [
    samples.include("m4", samples.only_with("pump")),
    samples.paragraph("p", "Siehe [[y]]"),
  ]
  for at, new in [
    samples.text(parts + optional),
    samples.warning([
      samples.paragraph("p", "Erst [[x]]"),
      samples.include("m2", samples.only_with("laser")),
    ]),
    samples.text([samples.paragraph("p", "Dann [[y]]")]),
    samples.text(sections[0]),
    samples.text(sections[1]),
  ] {
    catalog.modules[module_names[at]] = new
    translate(edit catalog, edit seen, module_names[at])
  }
}

// Makes changes and releases at random, and returns the reports after each step.
fn run_releases(
  seed: u64,
  change: fn(edit Rng, edit Catalog, edit Seen) fails translation.Mistake,
) -> List<Report> {
  var rng = random.new(seed), seen = Seen(), all_reports = List<Report>()
  var catalog = random_catalog(edit rng, edit seen)
  rng.shuffle(edit catalog.plans)
  var kept = Map<Plan, Kept>(), releases = Map<Plan, Released>()
  for id in 0..40 {
    change(edit rng, edit catalog, edit seen)

    var reports = List<Report>()
    for plan in catalog.plans {
      drafted = draft.of(catalog, catalog.wording(), plan)
      if rng.below(4) == 0 and drafted is :ready(ready, found) {
        recorded = Recorded.all.get(rng.below(6)) else :words_and_sections
        record = match recorded {
          :nothing => none
          :words => some(Digests { by_module: found.by_module })
          :words_and_sections => some(found.record())
        }

        kept[plan] = Kept {
          id,
          text: ready.text,
          shown: model_expansion(catalog, plan).shown,
          said: model_warnings(catalog, seen, plan),
          recorded,
        }

        releases[plan] = Released { id, text_digest: sha256.sha256(ready.text), warnings: record }
      }

      reports.push(model_report(catalog, seen, plan, kept.get(plan)))
      expect report(plan, "fr", drafted, releases.get(plan)) == reports.last()
    }

    reports.sort_by(it => (it.manual[..], it.machine[..]))
    expect reissues(catalog, releases)
      == reports.filter(it => it.standing == :warnings_changed)
        + reports.filter(it => it.standing == :unknown)
    all_reports.append(reports)
  }

  all_reports
}

test "standings and reissues agree with the model, over histories that reach each of them" {
  set_time_limit(120s)
  var reports = List<Report>()
  for seed in 0..100 { reports.append(run_releases(u64(seed), change_anything)) }

  for wanted in Standing.all {
    expect reports.count(it => it.standing == wanted and it.state == :ready) >= 20
    expect wanted == :unchanged
      or reports.count(it => it.standing == wanted and it.state == :blocked) >= 20
  }

  expect reports.any(it => it.changed_warnings.size > 1)
}

test "standings and reissues agree with the model, wherever the labels of warnings go" {
  set_time_limit(120s)
  var reports = List<Report>()
  for seed in 0..100 { reports.append(run_releases(u64(seed), change_sections)) }

  for state in State.all {
    expect reports.count(it => it.state == state and it.standing == :behind) >= 20
    expect reports.count(it => it.state == state and it.standing == :warnings_changed) >= 20
  }

  for module in ["m1", "m2"] { expect reports.any(it => it.changed_warnings == [module]) }
}

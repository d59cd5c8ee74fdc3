// The proofs start from a catalog, and can't see which rows a statement reads. So this keeps a
// whole catalog for each language in memory, and expects the server's answers to be that catalog's.
import json
import random { Rng }
import server/scenarios { TestClient }
import ../core/catalog
import ../core/content { Block, Condition, Content }
import ../core/jobs
import ../core/names { Name }
import ../core/prose { Prose }
import ../core/samples { include, only_with, paragraph, section }
import ../core/translation
import ../main { with_server }
import ./helpers/requests {
  Manual, add_account, save_machine, save_manual, save_module, save_option, translate,
}

with main

const module_count = 5

// Includes only lead onward, and are often inside a section or only for some machines.
fn random_module(edit rng: Rng, module: Int) -> Content {
  var blocks: List<Block> = [paragraph("p", "Modul {module}, Fassung {rng.below(3)}")]
  for target in module + 1..module_count {
    when = if rng.below(2) == 0 { only_with("laser") } else { Condition {} }
    onward = include("m{target}", when)
    match rng.below(3) {
      0 => blocks.push(onward)
      1 => blocks.push(section("s{target}", "Titel", [onward]))
      else => {}
    }
  }

  if rng.below(3) == 0 { samples.warning(blocks) } else { samples.text(blocks) }
}

// Each of its changes is made both on the server and in the catalogs.
data Mirror { editor: TestClient, catalogs: List<catalog.Catalog>, outcomes: Set<Text> = Set() }

fn Mirror.edit_module(edit self, edit rng: Rng, module: Int) {
  new = random_module(edit rng, module)
  save_module(@editor, "m{module}", new.kind, new.blocks)
  for edit mirrored in @catalogs {
    mirrored.modules["m{module}"] = new.replacing(mirrored.modules.get("m{module}"))
  }
}

fn Mirror.translate_module(edit self, which: Size, module: Int) {
  edit mirrored = @catalogs[which]
  source = mirrored.modules["m{module}"]
  texts =
    Map.of(source.passages(), passage => (passage.id, Prose("{mirrored.language}: {passage.text}")))
  expect translate(@editor, "m{module}", mirrored.language, json.encode(texts)).status() == 200
  mirrored.translations["m{module}"] = translation.of(source, texts)
}

fn Mirror.fit(edit self, machine: Name, fitted: List<Name>) {
  save_machine(@editor, machine, fitted)
  for edit mirrored in @catalogs { mirrored.options[machine] = Set.of(fitted) }
}

fn Mirror.publish(
  edit self,
  manual: Name,
  root: Name,
  for_machines: List<Name>,
  languages: List<Name>,
) {
  save_manual(@editor, manual, Manual { root, machines: for_machines, languages })
  for edit mirrored in @catalogs {
    if not languages.has(mirrored.language) { continue }
    for machine in for_machines { mirrored.plans.push(catalog.Plan { manual, root, machine }) }
  }
}

fn Mirror.compare(edit self) {
  for mirrored in @catalogs {
    ranked = jobs.ranked(mirrored)
    expect @editor.get("/translation-jobs/{mirrored.language}").json_at("jobs")
      == json.encode(ranked)

    for plan in mirrored.plans {
      preview = @editor.get("/manuals/{plan.manual}/editions/{plan.machine}/{mirrored.language}")
      match mirrored.assemble(plan) {
        :ready(ready) => {
          expect preview.text_at("text") == ready.text
          expect preview.json_at("outdated") == json.encode(ready.outdated)
          @outcomes.add(if ready.outdated.is_empty() { "current" } else { "outdated" })
        }
        :blocked(found) => {
          ours = ranked.filter(
            job => found.any(
              obstacle => obstacle is :needs_translation(needed) and needed.module == job.module
            )
          )
          expect preview.json_at("obstacles") == json.encode(found)
          expect preview.json_at("translation_jobs") == json.encode(ours)
          @outcomes.add("blocked")
        }
      }
    }
  }
}

test "editions and jobs are those of the whole catalog, through random edits in two languages" {
  set_time_limit(120s)
  seed = each(0..3)
  with_server(() => {
    var rng = random.new(u64(seed))
    french = catalog.Catalog {
      language: "fr",
      plans: [],
      options: Map(),
      modules: Map(),
      translations: Map(),
    }

    var mirror = Mirror {
      editor: add_account("eva", "editor"),
      catalogs: [french, catalog.Catalog { ..french, language: "it" }],
    }

    save_option(mirror.editor, "laser")
    mirror.fit("basic", [])
    mirror.fit("pro", ["laser"])
    mirror.publish("service", "m0", ["basic", "pro"], ["fr", "it"])
    mirror.publish("card", "m1", ["pro"], ["fr"])
    mirror.publish("label", "m2", ["basic"], ["it"])
    for module in 0..module_count { mirror.edit_module(edit rng, module) }

    for _ in 0..50 {
      module = rng.below(module_count)
      match rng.below(8) {
        0 => mirror.fit("pro", if rng.below(2) == 0 { ["laser"] } else { [] })
        1 | 2 => mirror.edit_module(edit rng, module)
        else => mirror.translate_module(rng.below(2), module)
      }

      mirror.compare()
    }

    expect mirror.outcomes.keys().sorted() == ["blocked", "current", "outdated"]
  })
}

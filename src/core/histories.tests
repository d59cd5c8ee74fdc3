// Random catalogs, and edits and translations of them. Each also tells the model what translators
// have seen.
import random { Rng }
import ./catalog { Catalog, Plan }
import ./content { Block, Condition, Content, Include, OwnNumber, Paragraph, Section }
import ./model { Seen, Sight, all_passages, in_french, labels }
import ./names { Name }
import ./prose { Prose }
import ./translation

pub const module_names: List<Name> = ["m0", "m1", "m2", "m3", "m4"]

pub fn pick(edit rng: Rng, choices: [Name]) -> Name { choices[rng.below(choices.size)] }

pub fn some_options(edit rng: Rng) -> List<Name> {
  var options = List<Name>()
  for option in ["laser", "pump"] {
    if rng.below(3) == 0 { options.push(option) }
  }

  options
}

// The ids follow the positions, so an edit often gives an old id new words.
fn random_blocks(edit rng: Rng, module: Int, id_prefix: Str) -> List<Block> {
  var blocks = List<Block>()
  for position in 0..1 + rng.below(3) {
    id: Name = "{id_prefix}{position}"
    reference = if rng.below(6) == 0 { " [[{pick(edit rng, labels)}]]" } else { "" }
    words: Prose = "Wort{rng.below(2)}{reference}"
    when = if rng.below(4) > 0 {
      none
    } else {
      some(Condition {
        all_of: some_options(edit rng),
        any_of: some_options(edit rng),
        none_of: some_options(edit rng),
      })
    }

    kind = rng.below(3)
    if kind == 0 and id_prefix.size < 3 {
      label = if rng.below(2) == 0 { some(pick(edit rng, labels)) } else { none }
      number: OwnNumber?? = if rng.below(4) == 0 { some(some(rng.below(4))) } else { none }
      inner = random_blocks(edit rng, module, id)
      blocks.push(:section(Section { id, title: words, label, number, when, blocks: inner }))
    } else if kind == 1 and module < 4 {
      // Most includes lead onward. The others can make a cycle, or name m5, which is missing.
      target = if rng.below(16) == 0 { rng.below(6) } else { module + 1 + rng.below(4 - module) }
      blocks.push(:include(Include { module: "m{target}", when }))
    } else {
      blocks.push(:paragraph(Paragraph { id, text: words, when }))
    }
  }

  blocks
}

pub fn edit_module(edit rng: Rng, edit catalog: Catalog, edit seen: Seen, module: Int) {
  name = module_names[module]
  kind: content.Kind = if rng.below(4) == 0 { :warning } else { :text }
  new = Content { kind, blocks: random_blocks(edit rng, module, "p") }
  catalog.modules[name] = new.replacing(catalog.modules.get(name))
  if edit seen.get(name) is some(sight) { sight.kinds.push(kind) }
}

pub fn translate(edit catalog: Catalog, edit seen: Seen, name: Name) {
  passages = all_passages(catalog.modules[name].blocks)
  texts = Map.of(passages, ((id, german)) => (Name(id), in_french(german)))
  catalog.translations[name] = translation.of(catalog.modules[name], texts)
  seen[name] = Sight { passages, kinds: [catalog.modules[name].kind] }
}

pub fn random_catalog(edit rng: Rng, edit seen: Seen) -> Catalog {
  var catalog = Catalog {
    language: "fr",
    plans: [],
    options: Map(),
    modules: Map(),
    translations: Map(),
  }

  for at, root in ["m0", "m0", "m0", "m1", "m1", "m3"] {
    catalog.options["machine-{at}"] = Set.of(some_options(edit rng))
    catalog.plans.push(Plan { manual: root, root, machine: "machine-{at}" })
  }

  for module in 0..module_names.size { edit_module(edit rng, edit catalog, edit seen, module) }
  catalog
}

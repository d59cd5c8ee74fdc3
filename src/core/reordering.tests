// Rearranges translated steps at random. What's right is what the German edition says, so these
// don't use the slow model.
import random { Rng }
import ./content { Condition }
import ./histories { some_options, translate }
import ./model { Seen }
import ./prose { Prose }
import ./samples

data Step { id: Name, german: Prose, is_title: Bool, when: Condition }

// Some steps get the same words, and some are only for some machines.
fn random_steps(edit rng: Rng, name: Str) -> List<Step> {
  List.filled_by(1 + rng.below(5), at => Step {
    id: "{name}{at}",
    german: "{name} {rng.below(6)}",
    is_title: rng.below(4) == 0,
    when: Condition { all_of: some_options(edit rng) },
  })
}

fn module_of(steps: [Step]) -> Content {
  samples.text(steps.map(step => if step.is_title {
    samples.section(step.id, step.german, when: step.when)
  } else {
    samples.paragraph(step.id, step.german, step.when)
  }))
}

// The edition for a machine with a laser, once `translated` has been replaced by `edited`.
fn edition_after(translated: [Step], edited: [Step], language: Name) -> Verdict {
  var seen = Seen()
  var catalog = Catalog {
    language,
    plans: [Plan { manual: "service", root: "steps", machine: "lx" }],
    options: Map.of_pairs([("lx", Set.of(["laser"]))]),
    modules: Map.of_pairs([("steps", module_of(translated))]),
    translations: Map(),
  }

  translate(edit catalog, edit seen, "steps")
  catalog.modules["steps"] = module_of(edited)
  catalog.assemble(catalog.plans[0])
}

fn says_the_same(french: Verdict, german: Verdict) -> Bool {
  french is :ready(translated)
    and german is :ready(original)
    and translated.text.replace("fr(", "").replace(")", "") == original.text
}

test "however steps are renumbered, French that's ready says what the German says" (seed: u64) {
  var rng = random.new(seed)
  translated = random_steps(edit rng, "s")

  // Steps are added or dropped, and not both, since a step that replaces another is a rewording.
  var edited = copy translated
  match rng.below(3) {
    0 => edited.append(random_steps(edit rng, "new"))
    1 => _ = edited.remove(rng.below(edited.size))
    else => {}
  }

  rng.shuffle(edit edited)
  for at in 0..edited.size { edited[at].id = "s{at}" }

  french = edition_after(translated, edited, "fr")
  expect french is :blocked([:needs_translation(_)])
    or says_the_same(french, edition_after(translated, edited, "de"))
}

test "however steps are reordered with their ids, the French is ready and follows them" (
  seed: u64,
) {
  var rng = random.new(seed)
  translated = random_steps(edit rng, "s")
  var edited = copy translated
  rng.shuffle(edit edited)

  expect says_the_same(
    edition_after(translated, edited, "fr"),
    edition_after(translated, edited, "de"),
  )
}

test "reordering steps doesn't block French that was already outdated, or unblock it" (seed: u64) {
  var rng = random.new(seed)
  translated = random_steps(edit rng, "s")
  var edited = copy translated
  edited[rng.below(edited.size)].german = "s {rng.below(12)}"
  was_ready = edition_after(translated, edited, "fr") is :ready(_)

  rng.shuffle(edit edited)
  expect (edition_after(translated, edited, "fr") is :ready(_)) == was_ready
}

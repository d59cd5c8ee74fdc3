// What can keep an edition from being released.
import json { Json }

pub type Obstacle =
  | missing_module(Inclusion)
  | include_cycle(Inclusion)
  | broken_reference(Reference)
  | ambiguous_reference(Reference)
  | needs_translation(Untranslated)
  | too_large

pub Obstacle is Json { tag = :member("type") }

// `included_by` is none for the module that a manual starts from.
pub data Inclusion { module: Text, included_by: Text? }

// `found_in` has the modules of the first few sections with that label. If just one has it, and
// others have its number, `number` is that, and `found_in` is about the sections with that number.
pub data Reference {
  module: Text,
  passage: Text,
  label: Text,
  number: Text? = none,
  found_in: List<Text>,
}

pub data Untranslated { module: Text, reason: Gap }

// Why a line has no words that may be printed. `incomplete` is for ordinary text whose translation
// was made before the passage was added or displaced, or before its references changed. If the
// translation is strict, any rewording counts.
pub type Gap = missing | outdated_warning | incomplete

pub fn modules_to_translate(obstacles: [Obstacle]) -> Set<Text> {
  Set.of(obstacles.filter_map(obstacle => {
    if obstacle is :needs_translation(needed) { some(needed.module) } else { none }
  }))
}

// Some manuals in one language, with all that they're made from, as it was at one moment.
part reordering

import ./content { Content, Passage, have_distinct_ids }
import ./coverage { Context, Occurrence }
import ./edition { Verdict }
import ./names { Name }
import ./numbering
import ./outline { Line, Outline }
import ./prose
import ./targets
import ./translation { Translation }
import ./wording { Wording }

pub data Catalog {
  language: Name,
  plans: List<Plan>,
  options: Map<Name, Set<Name>>,  // By machine.
  modules: Map<Name, Content>,
  translations: Map<Name, Translation>,
}

// One manual for one machine.
pub data Plan { manual: Name, root: Name, machine: Name }

pub fn Catalog.expand(self, plan: Plan) -> Outline {
  outline.expand(@modules, plan.root, @options[plan.machine])
}

pub fn Catalog.wording(self) -> Wording {
  // The claims on editions and jobs call this too, so they wouldn't notice a slip here.
  claim result.is_german == (@language == "de")
  claim identical(result.modules, @modules) and identical(result.translations, @translations)

  Wording(@language, @modules, @translations)
}

spec fn Catalog.context(self, plan: Plan) -> Context {
  Context { modules: @modules, options: @options.get(plan.machine) else Set(), path: [], depth: 0 }
}

// The passages that apply to the plan's machine, going by the modules and not by an outline.
pub spec fn Catalog.applicable(self, plan: Plan) -> [Occurrence] {
  coverage.shown(plan.root, @context(plan), outline.max_levels)
}

pub spec fn Catalog.is_too_large(self, plan: Plan) -> Bool {
  expanded = @expand(plan)
  expanded.obstacles == [:too_large]
    or edition.text_of(expanded.lines, @wording(), expanded.lines).size > 16_000_000
}

pub fn Catalog.assemble(self, plan: Plan) -> Verdict {
  spec lines = @expand(plan).lines

  // An edition that's ready has a line for each passage that applies to its machine, and no other.
  claim if result is :ready(_) {
    coverage.is_whole(plan.root, @context(plan), outline.max_levels)
      and outline.shown_in(lines) == @applicable(plan)
  }

  // No edition is ready with an outdated or missing translation of a warning that applies to its
  // machine, or of any text inside one.
  claim if result is :ready(_) and @language != "de" {
    every passage in @applicable(plan) {
      if passage.is_warning or @modules.get(passage.module)?.kind == :warning {
        wording.is_up_to_date(passage.module, @modules, @translations)
      }
    }
  }

  // No edition is ready with the old translation of a displaced passage.
  claim if result is :ready(_) and @language != "de" {
    every line in lines { not wording.shows_displaced(line, @modules, @translations) }
  }

  // No edition is ready with a strict translation of other German than it has now.
  claim if result is :ready(_) and @language != "de" {
    every line in lines {
      not wording.shows_reworded_strict(line, @modules, @translations)
    }
  }

  // In an edition that's ready, no include has failed, and each reference in the words of its
  // language leads to exactly one section, by its label and by its number.
  claim if result is :ready(_) {
    @expand(plan).obstacles.is_empty()
      and every line in lines { edition.is_printable(@wording().of(line), lines) }
  }

  // Wherever a section with a number of its own is printed, its number ends in that one.
  claim if result is :ready(_) {
    every at, passage in @applicable(plan) {
      if passage.own_number is some(own) {
        lines[at].heading is some(heading) and numbering.ends_in(heading.number, own)
      }
    }
  }

  // Its text is the words that were chosen for those lines, with a number for each reference.
  claim if result is :ready(ready) { ready.text == edition.text_of(lines, @wording(), lines) }

  // Nothing else blocks an edition, but its size.
  claim if coverage.is_whole(plan.root, @context(plan), outline.max_levels)
      and edition.are_printable(lines, @wording(), lines) {
    result is :ready(_) or @is_too_large(plan)
  }

  edition.assemble(@expand(plan), @wording())
}

// If an edition shows no section with a number of its own, no two of its sections share a number,
// and so none of its references is refused for that.
pub proof fn only_own_numbers_collide(catalog: Catalog, plan: Plan, label: Str) {
  require catalog.expand(plan) returns _, catalog.expand(plan).obstacles != [:too_large]
  require every passage in catalog.applicable(plan) { passage.own_number is none }

  spec lines = catalog.expand(plan).lines
  claim numbering.has_distinct_numbers(lines)
  claim targets.leads_to_one(label, lines) == (targets.sections_with(label, lines) == 1)

  prove outline.shown_in(lines) == catalog.applicable(plan)
}

// Outdated words refer to the same sections as the German that they're printed for.
pub proof fn outdated_words_keep_references(catalog: Catalog, plan: Plan, line: Line) {
  require catalog.assemble(plan) is :ready(_), catalog.expand(plan).lines.has(line)

  // Like any claim, this one is about calls that don't panic.
  require catalog.wording() returns _, catalog.wording().of(line) returns _
  require catalog.modules.get(line.module) is some(source) and source.passages() returns _

  claim if catalog.wording().of(line) is :outdated(words) {
    prose.have_same_references(words, line.german)
  }

  spec lines = catalog.expand(plan).lines
  coverage.shows_own_passages(plan.root, catalog.context(plan), outline.max_levels)
  coverage.is_listed(catalog.applicable(plan)[lines.find(line) else 0], catalog.modules)
}

// A strict translation is only printed for the very German that it was made from.
pub proof fn strict_words_are_for_this_german(catalog: Catalog, plan: Plan, line: Line) {
  require catalog.language != "de"
  require catalog.assemble(plan) is :ready(_), catalog.expand(plan).lines.has(line)
  require catalog.modules.get(line.module) is some(source)
    and source.passages() returns _
    and catalog.translations.get(line.module) is some(translated)
    and translated.is_strict(source)

  claim any passage in catalog.translations[line.module].german {
    passage.id == line.id and passage.text == line.german
  }

  spec lines = catalog.expand(plan).lines
  coverage.shows_own_passages(plan.root, catalog.context(plan), outline.max_levels)
  coverage.is_listed(catalog.applicable(plan)[lines.find(line) else 0], catalog.modules)
}

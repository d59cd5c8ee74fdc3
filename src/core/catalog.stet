// Some manuals in one language, with all that they're made from, as it was at one moment.
import ./content { Content }
import ./edition { Verdict }
import ./names { Name }
import ./outline { Outline }
import ./translation { Translation }
import ./wording { Wording }

pub data Catalog {
  language: Name,
  plans: List<Plan>,
  options: Map<Name, Set<Name>>,  // By machine.
  modules: Map<Name, Content>,
  translations: Map<Name, Translation>,
}

// One manual for one machine.
pub data Plan { manual: Name, root: Name, machine: Name }

pub fn Catalog.expand(self, plan: Plan) -> Outline {
  outline.expand(@modules, plan.root, @options[plan.machine])
}

pub fn Catalog.wording(self) -> Wording { Wording(@language, @modules, @translations) }

pub fn Catalog.assemble(self, plan: Plan) -> Verdict {
  // No edition is ready with an outdated or missing translation of a warning.
  claim if result is :ready(_) and @language != "de" {
    every line in @expand(plan).lines {
      if line.is_warning or @modules.get(line.module)?.kind == :warning {
        wording.is_up_to_date(line.module, @modules, @translations)
      }
    }
  }

  // No edition is ready with the old translation of a displaced passage.
  claim if result is :ready(_) and @language != "de" {
    every line in @expand(plan).lines { not wording.shows_displaced(line, @modules, @translations) }
  }

  // In an edition that's ready, no include has failed, and each reference in the words of its
  // language has exactly one section.
  claim if result is :ready(_) {
    @expand(plan).obstacles.is_empty() and every line in @expand(plan).lines {
      edition.is_printable(@wording().of(line), @expand(plan).lines)
    }
  }

  edition.assemble(@expand(plan), @wording())
}

// Some manuals in one language, with all that they're made from, as it was at one moment.
import ./content { Content }
import ./edition { Verdict }
import ./names { Name }
import ./outline { Outline }
import ./translation { Translation }
import ./wording { Wording }

pub data Catalog {
  language: Name,
  plans: List<Plan>,
  options: Map<Name, Set<Name>>,  // By machine.
  modules: Map<Name, Content>,
  translations: Map<Name, Translation>,
}

// One manual for one machine.
pub data Plan { manual: Name, root: Name, machine: Name }

pub fn Catalog.expand(self, plan: Plan) -> Outline {
  outline.expand(@modules, plan.root, @options[plan.machine])
}

pub fn Catalog.wording(self) -> Wording { Wording(@language, @modules, @translations) }

pub fn Catalog.assemble(self, plan: Plan) -> Verdict {
  // No edition is ready with an outdated or missing translation of a warning.
  claim if result is :ready(_) and @language != "de" {
    every line in @expand(plan).lines {
      if line.is_warning or @modules.get(line.module)?.kind == :warning {
        wording.is_up_to_date(line.module, @modules, @translations)
      }
    }
  }

  edition.assemble(@expand(plan), @wording())
}

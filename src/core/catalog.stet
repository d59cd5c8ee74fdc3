// Some manuals in one language, with all that they're made from, as it was at one moment.
import ./content { Content }
import ./edition { Verdict }
import ./names { Name }
import ./outline
import ./translation { Translation }
import ./wording { Wording }

pub data Catalog {
  language: Name,
  plans: List<Plan>,
  modules: Map<Name, Content>,
  translations: Map<Name, Translation>,
}

// One manual for one machine.
pub data Plan { manual: Name, root: Name, options: Set<Name> }

pub fn Catalog.assemble(self, plan: Plan) -> Verdict {
  expanded = outline.expand(@modules, plan.root, plan.options)
  edition.assemble(expanded, Wording(@language, @modules, @translations))
}

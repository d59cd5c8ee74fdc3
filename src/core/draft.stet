// An edition as it is now, with its warnings, to release or to compare with its release.
import ./catalog { Catalog, Plan }
import ./edition { Releasable, Verdict }
import ./obstacles { Obstacle }
import ./warnings { Warnings }
import ./wording { Wording }

// A blocked edition's warnings are none if an obstacle hides them.
pub type Draft = ready(Releasable, Warnings) | blocked(List<Obstacle>, Warnings?)

spec fn Draft.has_verdict(self, verdict: Verdict) -> Bool {
  match self {
    :ready(ready, _) => verdict == :ready(ready)
    :blocked(found, _) => verdict is :blocked(all) and all == found
  }
}

// The caller passes the catalog's wording, which takes too long to work out for each edition.
pub fn of(catalog: Catalog, wording: Wording, plan: Plan) -> Draft {
  proved require identical(wording, catalog.wording())

  // So all that's claimed of `Catalog.assemble` holds of a draft.
  claim if catalog.assemble(plan) returns verdict { result.has_verdict(verdict) }

  claim (result.warnings() is none)
    == (result is :blocked(found, _) and any obstacle in found {
      obstacle is :missing_module(_) | :include_cycle(_) | :too_large
    })

  claim if result.warnings() is some(found) {
    found.are_those_of(catalog.expand(plan).lines, wording)
  }

  expanded = catalog.expand(plan)
  match take edition.assemble(expanded, wording) {
    :ready(ready) => :ready(ready, warnings.of(expanded.lines, wording))
    :blocked(found) => {
      if found.any(hides_warnings) { return :blocked(found, none) }
      :blocked(found, warnings.of(expanded.lines, wording))
    }
  }
}

fn hides_warnings(obstacle: Obstacle) -> Bool {
  match obstacle {
    :missing_module(_) | :include_cycle(_) | :too_large => true
    :broken_reference(_) | :ambiguous_reference(_) | :needs_translation(_) => false
  }
}

pub fn Draft.warnings(self) -> read Warnings? {
  match self {
    :ready(_, found) => found
    :blocked(_, found) => found
  }
}

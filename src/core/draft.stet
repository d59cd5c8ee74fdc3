// An edition as it is now, with its warnings, to release or to compare with its release.
import ./catalog { Catalog, Plan }
import ./edition { Releasable, Verdict }
import ./obstacles { Obstacle }
import ./warnings { Warnings }
import ./wording { Wording }

// A blocked edition's warnings are none if an obstacle hides them.
pub type Draft = ready(Releasable, Warnings) | blocked(List<Obstacle>, Warnings?)

pub spec fn Draft.has_verdict(self, verdict: Verdict) -> Bool {
  match self {
    :ready(ready, _) => verdict == :ready(ready)
    :blocked(found, _) => verdict is :blocked(all) and all == found
  }
}

pub spec fn are_warnings_hidden(verdict: Verdict) -> Bool {
  verdict is :blocked(found) and any obstacle in found {
    obstacle is :missing_module(_) | :include_cycle(_) | :too_large
  }
}

// It's what the catalog assembles for the plan, so all that's claimed of `Catalog.assemble` holds.
pub spec fn Draft.is_of(self, catalog: Catalog, plan: Plan) -> Bool {
  @has_verdict(catalog.assemble(plan))
    and (@warnings() is none) == are_warnings_hidden(catalog.assemble(plan))
    and if @warnings() is some(found) {
      found.are_those_of(catalog.expand(plan).lines, catalog.wording())
    }
}

// The caller passes the catalog's wording, which takes too long to work out for each edition.
pub fn of(catalog: Catalog, wording: Wording, plan: Plan) -> Draft {
  proved require identical(wording, catalog.wording())
  claim result.is_of(catalog, plan)

  expanded = catalog.expand(plan)
  match take edition.assemble(expanded, wording) {
    :ready(ready) => :ready(ready, warnings.of(expanded.lines, wording))
    :blocked(found) => {
      if found.any(hides_warnings) { return :blocked(found, none) }
      :blocked(found, warnings.of(expanded.lines, wording))
    }
  }
}

fn hides_warnings(obstacle: Obstacle) -> Bool {
  match obstacle {
    :missing_module(_) | :include_cycle(_) | :too_large => true
    :broken_reference(_) | :ambiguous_reference(_) | :needs_translation(_) => false
  }
}

pub fn Draft.warnings(self) -> read Warnings? {
  match self {
    :ready(_, found) => found
    :blocked(_, found) => found
  }
}

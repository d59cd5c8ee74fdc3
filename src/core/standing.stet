// Says how an edition stands against its latest release, and which editions need reissuing.
import json { Json }
import sha256
import ./catalog { Catalog, Plan }
import ./draft { Draft }
import ./names { Name }
import ./warnings { Digest, Digests }
import ./wording { Wording }

// `warnings` is none for a release from before they were recorded.
pub data Released { id: Int, text_digest: Digest, warnings: Digests? }

pub type State = ready | blocked
pub type Standing = unreleased | unchanged | unknown | warnings_changed | behind

pub data Report is Json {
  manual: Name,
  machine: Name,
  language: Name,
  state: State,
  standing: Standing,
  changed_warnings: List<Text>,
  release: Int?,
}

spec fn has_changed(module: Str, catalog: Catalog, plan: Plan, released: Digests) -> Bool {
  lines = catalog.expand(plan).lines
  warnings.is_untranslated(module, lines, catalog.wording())
    or warnings.digest_of(warnings.said_by(module, lines, catalog.wording()))
      != released.by_module.get(module)
}

pub spec fn standing_of(catalog: Catalog, plan: Plan, latest: Released?) -> Standing {
  released = latest else return :unreleased
  verdict = catalog.assemble(plan)
  if verdict is :ready(ready) and sha256.sha256_of(ready.text) == released.text_digest {
    return :unchanged
  }

  earlier = released.warnings else return :unknown
  if draft.are_warnings_hidden(verdict) { return :unknown }
  if any module: Text { has_changed(module, catalog, plan, earlier) } { return :warnings_changed }
  :behind
}

pub spec fn Report.is_of(self, catalog: Catalog, plan: Plan, latest: Released?) -> Bool {
  @manual == plan.manual
    and @machine == plan.machine
    and @language == catalog.language
    and @release == latest?.id
    and (@state == :ready) == (catalog.assemble(plan) is :ready(_))
    and @standing == standing_of(catalog, plan, latest)
    and @changed_warnings.is_sorted()
    and every module: Text {
      @changed_warnings.has(module)
        == (@standing == :warnings_changed
          and latest?.warnings is some(earlier)
          and has_changed(module, catalog, plan, earlier))
    }
}

// `drafted` is the plan's edition, and `latest` is its latest release.
pub fn report(catalog: Catalog, plan: Plan, drafted: Draft, latest: Released?) -> Report {
  proved require drafted.is_of(catalog, plan)
  claim result.is_of(catalog, plan, latest)

  (standing, changed_warnings) = compare(drafted, latest)
  Report {
    manual: plan.manual,
    machine: plan.machine,
    language: catalog.language,
    state: if drafted is :ready(_, _) { :ready } else { :blocked },
    standing,
    changed_warnings,
    release: latest?.id,
  }
}

// Also returns the modules whose warnings have changed, if that's the standing.
fn compare(drafted: Draft, latest: Released?) -> (Standing, List<Text>) {
  released = latest else return (:unreleased, [])
  if drafted is :ready(ready, _) and sha256.sha256(ready.text) == released.text_digest {
    return (:unchanged, [])
  }

  earlier = released.warnings else return (:unknown, [])
  now = drafted.warnings() else return (:unknown, [])
  changed = now.changed_since(earlier)
  (if changed.is_empty() { :behind } else { :warnings_changed }, changed)
}

// Returns the catalog's editions whose warnings have changed, and then those where that's unknown.
// `releases` has the latest release of each plan that has one.
pub fn reissues(catalog: Catalog, releases: Map<Plan, Released>) -> List<Report> {
  // It has every such edition, and no other.
  claim every plan in catalog.plans {
    if standing_of(catalog, plan, releases.get(plan)) is :warnings_changed | :unknown {
      any listed in result { listed.is_of(catalog, plan, releases.get(plan)) }
    }
  }

  claim every listed in result {
    listed.standing is :warnings_changed | :unknown
      and any plan in catalog.plans { listed.is_of(catalog, plan, releases.get(plan)) }
  }

  claim every at in 1..result.size {
    (first, second) = (result[at - 1], result[at])
    if first.standing == second.standing {
      (first.manual, first.machine) <= (second.manual, second.machine)
    } else {
      first.standing == :warnings_changed
    }
  }

  wording = catalog.wording()
  var found = List<Report>()
  for plan in catalog.plans {
    latest = releases.get(plan)
    if latest is none { continue }

    judged = report(catalog, plan, draft.of(catalog, wording, plan), latest)
    if judged.standing is :warnings_changed | :unknown { found.push(judged) }
  }

  found.sorted_by(listed => (listed.standing == :unknown, listed.manual[..], listed.machine[..]))
}

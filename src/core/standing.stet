// Says how an edition stands against its latest release, and which editions need reissuing.
part reissuing

import json { Json }
import sha256
import ./catalog { Catalog, Plan }
import ./draft { Draft }
import ./names { Name }
import ./outline { Line }
import ./warnings { Digest, Digests, Mention }
import ./wording { Wording }

// `warnings` is none for a release from before they were recorded.
pub data Released { id: Int, text_digest: Digest, warnings: Digests? }

pub type State = ready | blocked
pub type Standing = unreleased | unchanged | unknown | warnings_changed | behind

pub data Report is Json {
  manual: Name,
  machine: Name,
  language: Name,
  state: State,
  standing: Standing,
  changed_warnings: List<Text>,
  release: Int?,
}

spec fn standing_of(drafted: Draft, latest: Released?) -> Standing {
  released = latest else return :unreleased
  if drafted is :ready(ready, _) and sha256.sha256_of(ready.text) == released.text_digest {
    return :unchanged
  }

  earlier = released.warnings else return :unknown
  now = drafted.warnings() else return :unknown
  if any module: Text { now.has_changed(module, earlier) } { :warnings_changed } else { :behind }
}

// `drafted` is the plan's edition, and `latest` is its latest release.
pub fn report(plan: Plan, language: Name, drafted: Draft, latest: Released?) -> Report {
  claim result.manual == plan.manual and result.machine == plan.machine
  claim result.language == language and result.release == latest?.id
  claim (result.state == :ready) == (drafted is :ready(_, _))
  claim result.standing == standing_of(drafted, latest)
  claim result.changed_warnings.is_sorted() and every module: Text {
    result.changed_warnings.has(module)
      == (result.standing == :warnings_changed
        and latest?.warnings is some(earlier)
        and drafted.warnings() is some(now)
        and now.has_changed(module, earlier))
  }

  (standing, changed_warnings) = compare(drafted, latest)
  Report {
    manual: plan.manual,
    machine: plan.machine,
    language,
    state: if drafted is :ready(_, _) { :ready } else { :blocked },
    standing,
    changed_warnings,
    release: latest?.id,
  }
}

// Also returns the modules whose warnings have changed, if that's the standing.
fn compare(drafted: Draft, latest: Released?) -> (Standing, List<Text>) {
  released = latest else return (:unreleased, [])
  if drafted is :ready(ready, _) and sha256.sha256(ready.text) == released.text_digest {
    return (:unchanged, [])
  }

  earlier = released.warnings else return (:unknown, [])
  now = drafted.warnings() else return (:unknown, [])
  changed = now.changed_since(earlier)
  (if changed.is_empty() { :behind } else { :warnings_changed }, changed)
}

// Returns none unless the plan's edition is among the reissues.
fn reissue(catalog: Catalog, wording: Wording, plan: Plan, latest: Released?) -> Report? {
  proved require identical(wording, catalog.wording())
  spec expected = report(plan, catalog.language, draft.of(catalog, wording, plan), latest)
  claim result
    == if expected.standing is :warnings_changed | :unknown { some(expected) } else { none }

  if latest is none { return none }  // That saves assembling it.
  judged = report(plan, catalog.language, draft.of(catalog, wording, plan), latest)
  if judged.standing is :warnings_changed | :unknown { judged } else { none }
}

// Returns the catalog's editions whose warnings have changed, and then those where that's unknown.
// `releases` has the latest release of each plan that has one.
pub fn reissues(catalog: Catalog, releases: Map<Plan, Released>) -> List<Report> {
  // It has every such edition, and no other.
  claim every plan in catalog.plans {
    if reissue(catalog, catalog.wording(), plan, releases.get(plan)) is some(due) {
      result.has(due)
    }
  }

  claim every listed in result {
    listed.standing is :warnings_changed | :unknown and any plan in catalog.plans {
      reissue(catalog, catalog.wording(), plan, releases.get(plan)) == listed
    }
  }

  claim every at in 1..result.size {
    (first, second) = (result[at - 1], result[at])
    if first.standing == second.standing {
      (first.manual, first.machine) <= (second.manual, second.machine)
    } else {
      first.standing == :warnings_changed
    }
  }

  wording = catalog.wording()
  var found = List<Report>()
  for at, plan in catalog.plans {
    invariant every done in catalog.plans[..at] {
      if reissue(catalog, wording, done, releases.get(done)) is some(due) { found.has(due) }
    }

    invariant every listed in found {
      listed.standing is :warnings_changed | :unknown and any done in catalog.plans[..at] {
        reissue(catalog, wording, done, releases.get(done)) == listed
      }
    }

    if reissue(catalog, wording, plan, releases.get(plan)) is some(due) { found.push(due) }
  }

  found.sorted_by(listed => (listed.standing == :unknown, listed.manual[..], listed.machine[..]))
}

// Says how an edition stands against its latest release, and which editions need reissuing.
import json { Json }
import sha256
import ./catalog { Catalog, Plan }
import ./draft { Draft }
import ./names { Name }
import ./warnings { Digest, Digests, Mention }
import ./wording { Wording }

// `warnings` is none for a release from before they were recorded.
pub data Released { id: Int, text_digest: Digest, warnings: Digests? }

pub type State = ready | blocked
pub type Standing = unreleased | unchanged | unknown | warnings_changed | behind

pub data Report is Json {
  manual: Name,
  machine: Name,
  language: Name,
  state: State,
  standing: Standing,
  changed_warnings: List<Text>,
  release: Int?,
}

spec fn standing_of(drafted: Draft, latest: Released?) -> Standing {
  released = latest else return :unreleased
  if drafted is :ready(ready, _) and sha256.sha256_of(ready.text) == released.text_digest {
    return :unchanged
  }

  earlier = released.warnings else return :unknown
  now = drafted.warnings() else return :unknown
  if any module: Text { now.has_changed(module, earlier) } { :warnings_changed } else { :behind }
}

// `drafted` is the plan's edition, and `latest` is its latest release.
pub fn report(plan: Plan, language: Name, drafted: Draft, latest: Released?) -> Report {
  claim result.manual == plan.manual and result.machine == plan.machine
  claim result.language == language and result.release == latest?.id
  claim (result.state == :ready) == (drafted is :ready(_, _))
  claim result.standing == standing_of(drafted, latest)
  claim result.changed_warnings.is_sorted() and every module: Text {
    result.changed_warnings.has(module)
      == (result.standing == :warnings_changed
        and latest?.warnings is some(earlier)
        and drafted.warnings() is some(now)
        and now.has_changed(module, earlier))
  }

  (standing, changed_warnings) = compare(drafted, latest)
  Report {
    manual: plan.manual,
    machine: plan.machine,
    language,
    state: if drafted is :ready(_, _) { :ready } else { :blocked },
    standing,
    changed_warnings,
    release: latest?.id,
  }
}

// Also returns the modules whose warnings have changed, if that's the standing.
fn compare(drafted: Draft, latest: Released?) -> (Standing, List<Text>) {
  released = latest else return (:unreleased, [])
  if drafted is :ready(ready, _) and sha256.sha256(ready.text) == released.text_digest {
    return (:unchanged, [])
  }

  earlier = released.warnings else return (:unknown, [])
  now = drafted.warnings() else return (:unknown, [])
  changed = now.changed_since(earlier)
  (if changed.is_empty() { :behind } else { :warnings_changed }, changed)
}

// Returns none unless the plan's edition is among the reissues.
fn reissue(catalog: Catalog, wording: Wording, plan: Plan, latest: Released?) -> Report? {
  proved require identical(wording, catalog.wording())
  spec expected = report(plan, catalog.language, draft.of(catalog, wording, plan), latest)
  claim result
    == if expected.standing is :warnings_changed | :unknown { some(expected) } else { none }

  if latest is none { return none }  // That saves assembling it.
  judged = report(plan, catalog.language, draft.of(catalog, wording, plan), latest)
  if judged.standing is :warnings_changed | :unknown { judged } else { none }
}

// Returns the catalog's editions whose warnings have changed, and then those where that's unknown.
// `releases` has the latest release of each plan that has one.
pub fn reissues(catalog: Catalog, releases: Map<Plan, Released>) -> List<Report> {
  // It has every such edition, and no other.
  claim every plan in catalog.plans {
    if reissue(catalog, catalog.wording(), plan, releases.get(plan)) is some(due) {
      result.has(due)
    }
  }

  claim every listed in result {
    listed.standing is :warnings_changed | :unknown and any plan in catalog.plans {
      reissue(catalog, catalog.wording(), plan, releases.get(plan)) == listed
    }
  }

  claim every at in 1..result.size {
    (first, second) = (result[at - 1], result[at])
    if first.standing == second.standing {
      (first.manual, first.machine) <= (second.manual, second.machine)
    } else {
      first.standing == :warnings_changed
    }
  }

  wording = catalog.wording()
  var found = List<Report>()
  for at, plan in catalog.plans {
    invariant every done in catalog.plans[..at] {
      if reissue(catalog, wording, done, releases.get(done)) is some(due) { found.has(due) }
    }

    invariant every listed in found {
      listed.standing is :warnings_changed | :unknown and any done in catalog.plans[..at] {
        reissue(catalog, wording, done, releases.get(done)) == listed
      }
    }

    if reissue(catalog, wording, plan, releases.get(plan)) is some(due) { found.push(due) }
  }

  found.sorted_by(listed => (listed.standing == :unknown, listed.manual[..], listed.machine[..]))
}

// An edition whose warnings no longer say what its latest release's did, or no longer send the
// reader where they did, is among the reissues, unless its text is as released. `published` is the
// catalog that the release was made from. Where they send the reader only counts if the release
// recorded that.
pub proof fn changed_warnings_are_reissued(
  published: Catalog,
  published_plan: Plan,
  catalog: Catalog,
  plan: Plan,
  releases: Map<Plan, Released>,
  mention: Mention,
) {
  require catalog.plans.has(plan)

  // Like any claim, this one is about calls that don't panic.
  require published.wording() returns _, published.expand(published_plan) returns _
  require catalog.wording() returns _, catalog.expand(plan) returns _
  require reissue(catalog, catalog.wording(), plan, releases.get(plan)) returns _
  require reissues(catalog, releases) returns _

  spec first = draft.of(published, published.wording(), published_plan)
  spec second = draft.of(catalog, catalog.wording(), plan)

  require first is :ready(ready, found)
    and releases.get(plan) is some(released)
    and released.text_digest == sha256.sha256_of(ready.text)
    and (released.warnings is none or released.warnings?.by_module == found.record().by_module)

  spec lines = catalog.expand(plan).lines
  spec released_lines = published.expand(published_plan).lines
  spec then = warnings.said_by(mention.module, released_lines, published.wording())
  spec now = warnings.said_by(mention.module, lines, catalog.wording())

  require now != then
    or warnings.is_untranslated(mention.module, lines, catalog.wording())
    or (releases.get(plan)?.warnings == first.warnings()?.record()
      and warnings.refers_to(mention.module, mention.label, lines, catalog.wording())
      and not warnings.leads_where_it_did(mention.label, released_lines, lines))

  // Nobody has found two texts with the same SHA-256.
  require never_collide(now, then)
  require if first is :ready(earlier, _) and second is :ready(later, _) {
    earlier.text != later.text and never_collide(earlier.text, later.text)
  }

  claim any listed in reissues(catalog, releases) {
    listed.manual == plan.manual and listed.machine == plan.machine
  }

  if second.warnings() is some(current)
      and first.warnings() is some(recorded)
      and releases.get(plan)?.warnings is some(earlier)
      and earlier == recorded.record() {
    warnings.moved_labels_count(
      current,
      lines,
      catalog.wording(),
      recorded,
      released_lines,
      published.wording(),
      earlier,
      mention,
    )
  }

  prove if second.warnings() is some(current) and releases.get(plan)?.warnings is some(earlier) {
    current.has_changed(mention.module, earlier)
  }
}

spec fn never_collide(first: [u8], second: [u8]) -> Bool {
  first == second or sha256.sha256_of(first) != sha256.sha256_of(second)
}

// Proves that an edition is among the reissues if its warnings aren't what its readers were given.
part of standing

// An edition as it is now, and the catalog and the plan that its latest release was made from.
pub spec data History {
  published: Catalog,
  published_plan: Plan,
  catalog: Catalog,
  plan: Plan,
  releases: Map<Plan, Released>,
}

spec fn History.draft_then(self) -> Draft {
  draft.of(@published, @published.wording(), @published_plan)
}

spec fn History.draft_now(self) -> Draft { draft.of(@catalog, @catalog.wording(), @plan) }
spec fn History.lines_then(self) -> [Line] { @published.expand(@published_plan).lines }
spec fn History.lines_now(self) -> [Line] { @catalog.expand(@plan).lines }

// Like any claim, these are about calls that don't panic.
spec fn History.calls_return(self) -> Bool {
  @published.wording() returns _
    and @published.expand(@published_plan) returns _
    and @catalog.wording() returns _
    and @catalog.expand(@plan) returns _
    and draft.of(@published, @published.wording(), @published_plan) returns _
    and draft.of(@catalog, @catalog.wording(), @plan) returns _
    and reissue(@catalog, @catalog.wording(), @plan, @releases.get(@plan)) returns _
    and reissues(@catalog, @releases) returns _
}

// The edition is still listed, and it isn't ready with the very text that was released.
spec fn History.is_superseded(self) -> Bool {
  @catalog.plans.has(@plan)
    and @draft_then() is :ready(earlier, _)
    and @releases.get(@plan)?.text_digest == sha256.sha256_of(earlier.text)
    and if @draft_now() is :ready(later, _) {
      earlier.text != later.text and never_collide(earlier.text, later.text)
    }
}

spec fn History.is_among_reissues(self) -> Bool {
  any listed in reissues(@catalog, @releases) {
    listed.manual == @plan.manual and listed.machine == @plan.machine
  }
}

// Nobody has found two texts with the same SHA-256.
spec fn never_collide(first: [u8], second: [u8]) -> Bool {
  first == second or sha256.sha256_of(first) != sha256.sha256_of(second)
}

// It's reissued if a module's warnings no longer say what the release's did, or one of them has no
// current translation. That holds too for a release that recorded no sections, or no warnings.
pub proof fn reworded_warnings_are_reissued(history: History, module: Text) {
  require history.calls_return(), history.is_superseded()

  spec recorded = history.releases.get(history.plan)?.warnings
  spec then = warnings.said_by(module, history.lines_then(), history.published.wording())
  spec now = warnings.said_by(module, history.lines_now(), history.catalog.wording())

  require recorded is none
    or recorded?.by_module == history.draft_then().warnings()?.record().by_module
  require now != then
    or warnings.is_untranslated(module, history.lines_now(), history.catalog.wording())
  require never_collide(now, then)

  claim history.is_among_reissues()

  changes_are_reissued(history, module)
}

// It's reissued if a warning no longer sends the reader where it did, and the release recorded
// that.
pub proof fn redirected_warnings_are_reissued(history: History, mention: Mention) {
  require history.calls_return(), history.is_superseded()

  spec recorded = history.releases.get(history.plan)?.warnings
  spec wording = history.catalog.wording()

  require recorded == history.draft_then().warnings()?.record()
  require warnings.refers_to(mention.module, mention.label, history.lines_now(), wording)
  require not warnings.leads_where_it_did(mention.label, history.lines_then(), history.lines_now())

  claim history.is_among_reissues()

  if history.draft_now().warnings() is some(now)
      and history.draft_then().warnings() is some(then)
      and recorded is some(released) {
    warnings.moved_labels_count(
      now,
      history.lines_now(),
      wording,
      then,
      history.lines_then(),
      history.published.wording(),
      released,
      mention,
    )
  }

  changes_are_reissued(history, mention.module)
}

// Where there are no warnings to compare, the edition is `unknown`, which is among the reissues
// too.
proof fn changes_are_reissued(history: History, module: Text) {
  require history.calls_return(), history.is_superseded()
  require if history.draft_now().warnings() is some(now)
      and history.releases.get(history.plan)?.warnings is some(released) {
    now.has_changed(module, released)
  }

  claim history.is_among_reissues()
}

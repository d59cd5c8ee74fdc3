// Proves that reordering ordinary passages, with their ids and words intact, holds up no release.
part of catalog

// The module has the passages that it was translated from, in any order. The rest is proved of each
// module and translation as it's saved.
spec fn Catalog.is_at_most_reordered(self, module: Str) -> Bool {
  @modules.get(module) is some(source)
    and @translations.get(module) is some(translated)
    and source.passages() returns _
    and is_permutation(translated.german, source.passages())
    and have_distinct_ids(source.passages())
    and translated.is_complete()
}

// If the German edition is ready, so is one whose translations are only in another order.
pub proof fn reordering_blocks_no_edition(catalog: Catalog, plan: Plan) {
  require Catalog { ..catalog, language: "de" }.assemble(plan) is :ready(_)
  require every passage in catalog.applicable(plan) {
    catalog.is_at_most_reordered(passage.module)
      and (not passage.is_warning
        or wording.is_up_to_date(passage.module, catalog.modules, catalog.translations))
  }

  // Like any claim, this one is about calls that don't panic.
  require catalog.wording() returns _
    and every line in catalog.expand(plan).lines { catalog.wording().of(line) returns _ }

  claim if catalog.assemble(plan) returns verdict {
    verdict is :ready(_) or catalog.is_too_large(plan)
  }

  german = Catalog { ..catalog, language: "de" }
  lines = catalog.expand(plan).lines
  prove identical(german.expand(plan), catalog.expand(plan))
  prove coverage.is_whole(plan.root, catalog.context(plan), outline.max_levels)
  prove outline.shown_in(lines) == catalog.applicable(plan)
  prove every line in lines { edition.resolves(line.german, lines) }
  prove every at, line in lines { edition.is_printable(catalog.wording().of(line), lines) } by {
    coverage.shows_own_passages(plan.root, catalog.context(plan), outline.max_levels)
    prove catalog.is_at_most_reordered(line.module)
    coverage.is_listed(catalog.applicable(plan)[at], catalog.modules)
    keeps_its_words(line, catalog.modules[line.module], catalog.translations[line.module])
    prove wording.has_usable_translation(line, catalog.modules, catalog.translations)
    resolves_alike(catalog.translations[line.module].texts[line.id], line.german, lines)
  }
}

// Nor does a line lose its words if its translation was already outdated before the reordering.
pub proof fn reordering_withholds_no_words(line: Line, before: Wording, after: Wording) {
  require not line.is_warning,
    not before.is_german,
    identical(after.translations, before.translations)
  require before.modules.get(line.module) is some(was)
    and after.modules.get(line.module) is some(now)
    and was.passages() returns _
    and now.passages() returns _
    and is_permutation(was.passages(), now.passages())
    and have_distinct_ids(was.passages())
    and any passage in was.passages() { passage.id == line.id and passage.text == line.german }
  require before.translations.get(line.module) is some(translated)
    and translated.is_complete()
    and have_distinct_ids(translated.german)

  // The module hasn't also been made a warning in between.
  require before.translations[line.module].is_strict(before.modules[line.module])
    or not before.translations[line.module].is_strict(after.modules[line.module])
  require before.of(line) returns _, after.of(line) returns _
  claim before.of(line) is :lacking(_) or after.of(line) is not :lacking(_)

  translated = before.translations[line.module]
  was = before.modules[line.module].passages()
  now = after.modules[line.module].passages()
  order_displaces_nothing(line.id, translated.german, was, now)
}

proof fn order_displaces_nothing(id: Str, earlier: [Passage], was: [Passage], now: [Passage]) {
  require is_permutation(was, now)
  claim if translation.may_be_displaced(id, earlier, now) {
    translation.may_be_displaced(id, earlier, was)
  }
}

proof fn keeps_its_words(line: Line, source: Content, translated: Translation) {
  require is_permutation(translated.german, source.passages())
  require have_distinct_ids(source.passages()), translated.is_complete()
  require any passage in source.passages() { passage.id == line.id and passage.text == line.german }
  claim translated.texts.get(line.id) is some(text)
    and prose.have_same_references(text, line.german)
  claim not translation.may_be_displaced(line.id, translated.german, source.passages())
}

proof fn resolves_alike(text: Str, german: Str, lines: [Line]) {
  require prose.have_same_references(text, german), edition.resolves(german, lines)
  claim edition.resolves(text, lines)
}

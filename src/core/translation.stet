// One module's passages in another language.
import json { Json }
import ./content { Content, Passage, have_distinct_ids }
import ./names { Name }
import ./prose { Prose }

// It keeps the German that it was made from, so whether it's outdated is never a stored flag that
// an edit has to remember to set. Likewise, `past_warnings` is what its module's count was then.
pub data Translation { german: List<Passage>, texts: Map<Name, Prose>, past_warnings: Size = 0 }
pub Translation is Json { is_saved = true }

// Each holds the id of the passage.
pub type Mistake = untranslated(Name) | no_such_passage(Name) | other_references(Name)

// Each passage that it was made from has a text, with the same references.
pub spec fn Translation.is_complete(self) -> Bool {
  every passage in @german {
    @texts.get(passage.id) is some(text) and prose.have_same_references(text, passage.text)
  }
}

// Fails unless `texts` translates exactly the passages of `source`, with the same references.
pub fn of(source: Content, texts: Map<Name, Prose>) -> Translation {
  claim if succeeds {
    result.german == source.passages()
      and result.past_warnings == source.past_warnings
      and result.texts == texts
      and result.is_complete()
  }

  german = source.passages()
  for passage in german {
    text = texts.get(passage.id) else fail Mistake.untranslated(passage.id)
    if not prose.have_same_references(text, passage.text) {
      fail Mistake.other_references(passage.id)
    }
  }

  ids = Set.of(german.map(passage => passage.id))
  for id, _ in texts {
    if not ids.has(id) { fail Mistake.no_such_passage(id) }
  }

  Translation { german, texts, past_warnings: source.past_warnings }
}

pub fn Translation.is_current(self, source: Content) -> Bool { @german == source.passages() }

// Whether its module has been a warning at any time since it was saved.
pub fn Translation.is_strict(self, source: Content) -> Bool {
  source.kind == :warning or source.past_warnings != @past_warnings
}

// `revisions` are all of a module's, from the one that was translated to the current one.
pub proof fn is_strict_just_after_a_warning(translated: Translation, revisions: [Content]) {
  require revisions.size >= 1, translated.past_warnings == revisions[0].past_warnings
  require every at in 1..revisions.size { revisions[at].follows(revisions[at - 1]) }

  spec last = revisions.size - 1
  claim translated.is_strict(revisions[last])
    == any revision in revisions { revision.kind == :warning }
  claim revisions[last].past_warnings >= translated.past_warnings

  if last > 0 {
    is_strict_just_after_a_warning(translated, revisions[..last])
  }
}

// The passage's German has changed since it was translated, and either its new German came from
// another id, or its old German has gone to one. `earlier` and `now` are all its module's passages.
pub spec fn is_displaced(passage: Passage, earlier: [Passage], now: [Passage]) -> Bool {
  (any before in earlier { before.id == passage.id }) and every before in earlier {
    if before.id == passage.id {
      before.text != passage.text
        and ((any other in earlier { other.id != passage.id and other.text == passage.text })
          or (any other in now { other.id != passage.id and other.text == before.text }))
    }
  }
}

// Ids are distinct in every module that's saved, and nothing is promised of one where they aren't.
pub spec fn may_be_displaced(id: Str, earlier: [Passage], now: [Passage]) -> Bool {
  not (have_distinct_ids(earlier) and have_distinct_ids(now))
    or any passage in now { passage.id == id and is_displaced(passage, earlier, now) }
}

pub fn Translation.displaced_ids(self, source: Content) -> Set<Name> {
  claim every id in result { may_be_displaced(id, @german, source.passages()) }
  claim every passage in source.passages() {
    if is_displaced(passage, @german, source.passages()) { result.has(passage.id) }
  }

  now = source.passages()
  translated_from = Map.of(@german, passage => (passage.id, passage.text))
  earlier_texts = Set.of(@german.map(passage => passage.text))
  texts_now = Set.of(now.map(passage => passage.text))

  var ids = Set<Name>()
  for passage in now {
    before = translated_from.get(passage.id) else continue
    if before != passage.text and (earlier_texts.has(passage.text) or texts_now.has(before)) {
      ids.add(passage.id)
    }
  }

  ids
}

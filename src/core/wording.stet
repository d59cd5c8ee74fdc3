// Decides which words an edition may print for a line, in one language.
import ./content { Content, Passage }
import ./names { Name }
import ./obstacles { Gap }
import ./outline { Line }
import ./prose
import ./translation { Translation }

// The module's translation was made from exactly the German passages that it has now.
pub spec fn is_up_to_date(
  name: Str,
  modules: Map<Name, Content>,
  translations: Map<Name, Translation>,
) -> Bool {
  translations.get(name) is some(translated)
    and modules.get(name) is some(source)
    and translated.german == source.passages()
}

pub spec fn shows_displaced(
  line: Line,
  modules: Map<Name, Content>,
  translations: Map<Name, Translation>,
) -> Bool {
  translations.get(line.module) is some(translated)
    and modules.get(line.module) is some(source)
    and any passage in source.passages() {
      passage.id == line.id
        and translation.is_displaced(passage, translated.german, source.passages())
    }
}

// The German that has this id now is what it was translated from.
spec fn keeps_german(id: Str, earlier: [Passage], now: [Passage]) -> Bool {
  every passage in now {
    if passage.id == id { earlier.has(passage) }
  }
}

pub spec fn shows_reworded_strict(
  line: Line,
  modules: Map<Name, Content>,
  translations: Map<Name, Translation>,
) -> Bool {
  translations.get(line.module) is some(translated)
    and modules.get(line.module) is some(source)
    and translated.is_strict(source)
    and not keeps_german(line.id, translated.german, source.passages())
}

// `text` refers to the same sections as the German that has its id now.
pub spec fn keeps_references(id: Str, text: Str, now: [Passage]) -> Bool {
  every passage in now {
    if passage.id == id { prose.have_same_references(text, passage.text) }
  }
}

// No rule keeps the line's translation from being printed.
pub spec fn has_usable_translation(
  line: Line,
  modules: Map<Name, Content>,
  translations: Map<Name, Translation>,
) -> Bool {
  translated = translations.get(line.module) else return false
  source = modules.get(line.module) else return false
  text = translated.texts.get(line.id) else return false
  translated.german == source.passages()
    or (not line.is_warning
      and keeps_references(line.id, text, source.passages())
      and not shows_reworded_strict(line, modules, translations)
      and not translation.may_be_displaced(line.id, translated.german, source.passages()))
}

// What may be printed of one module's translation, outside a warning. The ids are plain Text, since
// looking up a Name would copy it.
data Usable { is_current: Bool, texts: Map<Text, Text> }

// These two are about an id's outdated text. Both can only be true if ids aren't distinct.
spec fn may_print(id: Str, text: Str, is_strict: Bool, earlier: [Passage], now: [Passage]) -> Bool {
  keeps_references(id, text, now)
    and (not is_strict or keeps_german(id, earlier, now))
    and every passage in now {
      if passage.id == id { not translation.is_displaced(passage, earlier, now) }
    }
}

spec fn may_withhold(
  id: Str,
  text: Str,
  is_strict: Bool,
  earlier: [Passage],
  now: [Passage],
) -> Bool {
  not keeps_references(id, text, now)
    or (is_strict and not keeps_german(id, earlier, now))
    or translation.may_be_displaced(id, earlier, now)
}

spec fn Usable.is_part_of(self, translated: Translation, is_strict: Bool, now: [Passage]) -> Bool {
  @is_current == (translated.german == now)
    and (every id, text in @texts {
      translated.texts.get(id) == text
        and (@is_current or may_print(id, text, is_strict, translated.german, now))
    })
    and every id, text in translated.texts {
      @texts.has(id)
        or (not @is_current and may_withhold(id, text, is_strict, translated.german, now))
    }
}

fn usable_part(translated: Translation, source: Content) -> Usable {
  claim result.is_part_of(translated, translated.is_strict(source), source.passages())

  is_current = translated.is_current(source)
  withheld = if is_current { Set<Name>() } else { withheld_ids(translated, source) }
  var texts = Map<Text, Text>()
  for id, text in translated.texts {
    invariant every done, kept in texts {
      translated.texts.get(done) == kept and not withheld.has(done)
    }

    invariant every done, _ in translated.texts {
      _rest.has(done) or withheld.has(done) or texts.has(done)
    }

    if not withheld.has(id) { texts[id] = text }
  }

  Usable { is_current, texts }
}

// The passages of an outdated translation whose old words can't be printed.
fn withheld_ids(translated: Translation, source: Content) -> Set<Name> {
  claim every id, text in translated.texts {
    if result.has(id) {
      may_withhold(id, text, translated.is_strict(source), translated.german, source.passages())
    } else {
      may_print(id, text, translated.is_strict(source), translated.german, source.passages())
    }
  }

  // A displaced passage's old words belong to another passage, which may be another machine's.
  var ids = translated.displaced_ids(source)

  // The old words of what was a warning may state a limit that no longer holds.
  if translated.is_strict(source) { ids.add_all(changed_ids(translated, source)) }

  // Old words with other references would send the reader to the wrong section.
  now = source.passages()
  spec found = ids
  for at, passage in now {
    invariant every id, text in translated.texts {
      ids.has(id) == (found.has(id) or not keeps_references(id, text, now[..at]))
    }

    text = translated.texts.get(passage.id) else continue
    if not prose.have_same_references(text, passage.text) { ids.add(passage.id) }
  }

  ids
}

fn changed_ids(translated: Translation, source: Content) -> Set<Name> {
  claim every id: Name {
    result.has(id) == not keeps_german(id, translated.german, source.passages())
  }

  earlier = Set.of(translated.german)
  Set.of(source.passages().filter(passage => not earlier.has(passage)).map(passage => passage.id))
}

pub type Wording {
  pub readonly is_german: Bool,
  pub readonly modules: read Map<Name, Content>,
  pub readonly translations: read Map<Name, Translation>,
  usable: Map<Text, Usable>,  // By module, so that each passage is only judged once.
}
  claim every name, part in @usable {
    @translations.get(name) is some(translated)
      and @modules.get(name) is some(source)
      and part.is_part_of(translated, translated.is_strict(source), source.passages())
  }
  claim every name, _ in @translations {
    if @modules.has(name) { @usable.has(name) }
  }

// `translations` are those in `language`, by module.
pub fn Wording.new(
  language: Str,
  modules: Map<Name, Content>,
  translations: Map<Name, Translation>,
) -> Wording {
  from modules, translations
  claim result.is_german == (language == "de")
  claim identical(result.modules, modules) and identical(result.translations, translations)

  var usable = Map<Text, Usable>()
  for name, translated in translations {
    source = modules.get(name) else continue
    usable[name] = usable_part(translated, source)
  }

  Wording { is_german: language == names.german, modules, translations, usable }
}

pub type Words = current(Str) | outdated(Str) | lacking(Gap)

pub fn Wording.of(self, line: Line) -> Words {
  // A ranking calls this for every line of every edition, so work on the words belongs in `new`.
  claim never allocates

  claim if line.is_warning { result is not :outdated(_) }
  claim if shows_displaced(line, @modules, @translations) and not @is_german {
    result is :lacking(_)
  }

  claim if shows_reworded_strict(line, @modules, @translations) and not @is_german {
    result is :lacking(_)
  }

  claim if result is :current(words) and not @is_german {
    is_up_to_date(line.module, @modules, @translations)
      and @translations[line.module].texts.get(line.id) == words
  }

  // Outdated words are the same id's, and refer to the same sections as the German does now.
  claim if result is :outdated(words) {
    @translations.get(line.module) is some(translated)
      and translated.texts.get(line.id) == words
      and @modules.get(line.module) is some(source)
      and keeps_references(line.id, words, source.passages())
      and not is_up_to_date(line.module, @modules, @translations)
  }

  // Words are only withheld for one of those reasons.
  claim if @is_german { result == :current(line.german) }
  claim if has_usable_translation(line, @modules, @translations) { result is not :lacking(_) }

  if @is_german { return :current(line.german) }

  usable = @usable.get(line.module) else return :lacking(:missing)
  if line.is_warning and not usable.is_current { return :lacking(:outdated_warning) }

  text = usable.texts.get(line.id) else return :lacking(:incomplete)
  if usable.is_current { :current(text) } else { :outdated(text) }
}

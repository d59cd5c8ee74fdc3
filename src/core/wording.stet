// Decides which words an edition may print for a line, in one language.
import ./content { Content }
import ./names { Name }
import ./obstacles { Gap }
import ./outline { Line }
import ./prose
import ./translation { Translation }

// The module's translation was made from exactly the German passages that it has now.
pub spec fn is_up_to_date(
  name: Str,
  modules: Map<Name, Content>,
  translations: Map<Name, Translation>,
) -> Bool {
  translations.get(name) is some(translated)
    and modules.get(name) is some(source)
    and translated.german == source.passages()
}

pub spec fn shows_displaced(
  line: Line,
  modules: Map<Name, Content>,
  translations: Map<Name, Translation>,
) -> Bool {
  translations.get(line.module) is some(translated)
    and modules.get(line.module) is some(source)
    and any passage in source.passages() {
      passage.id == line.id
        and translation.is_displaced(passage, translated.german, source.passages())
    }
}

// No rule keeps the line's translation from being printed.
pub spec fn has_usable_translation(
  line: Line,
  modules: Map<Name, Content>,
  translations: Map<Name, Translation>,
) -> Bool {
  translated = translations.get(line.module) else return false
  source = modules.get(line.module) else return false
  text = translated.texts.get(line.id) else return false
  translated.german == source.passages()
    or (not line.is_warning
      and prose.have_same_references(text, line.german)
      and not translation.may_be_displaced(line.id, translated.german, source.passages()))
}

pub type Wording {
  pub readonly is_german: Bool,
  pub readonly modules: read Map<Name, Content>,
  pub readonly translations: read Map<Name, Translation>,
  current: Set<Name>,  // The modules whose translations are current, so each is compared only once.
  displaced: Map<Name, Set<Name>>,  // For each outdated one, the ids of its displaced passages.
}
  claim every name in @current { is_up_to_date(name, @modules, @translations) }
  claim every name, _ in @translations {
    if is_up_to_date(name, @modules, @translations) { @current.has(name) }
  }
  claim every name, ids in @displaced {
    @translations.get(name) is some(translated)
      and @modules.get(name) is some(source)
      and every id in ids {
        translation.may_be_displaced(id, translated.german, source.passages())
      }
  }
  claim every name, translated in @translations {
    if @modules.get(name) is some(source) {
      every passage in source.passages() {
        if translation.is_displaced(passage, translated.german, source.passages()) {
          @displaced.get(name) is some(ids) and ids.has(passage.id)
        }
      }
    }
  }

// `translations` are those in `language`, by module.
pub fn Wording.new(
  language: Str,
  modules: Map<Name, Content>,
  translations: Map<Name, Translation>,
) -> Wording {
  from modules, translations
  claim result.is_german == (language == "de")
  claim identical(result.modules, modules) and identical(result.translations, translations)

  var current = Set<Name>(), displaced = Map<Name, Set<Name>>()
  for name, translated in translations {
    source = modules.get(name) else continue
    if translated.is_current(source) {
      current.add(name)
    } else {
      displaced[name] = translated.displaced_ids(source)
    }
  }

  Wording { is_german: language == names.german, modules, translations, current, displaced }
}

pub type Words = current(Str) | outdated(Str) | lacking(Gap)

pub fn Wording.of(self, line: Line) -> Words {
  // A ranking calls this for every line of every edition, so work on the words belongs in `new`.
  claim never allocates

  claim if line.is_warning { result is not :outdated(_) }
  claim if shows_displaced(line, @modules, @translations) and not @is_german {
    result is :lacking(_)
  }

  claim if result is :current(words) and not @is_german {
    is_up_to_date(line.module, @modules, @translations)
      and @translations[line.module].texts.get(line.id) == words
  }

  // Outdated words are the same id's, and refer to the same sections as the German does now.
  claim if result is :outdated(words) {
    @translations.get(line.module) is some(translated)
      and translated.texts.get(line.id) == words
      and prose.have_same_references(words, line.german)
      and not is_up_to_date(line.module, @modules, @translations)
  }

  // Words are only withheld for one of those reasons.
  claim if @is_german { result == :current(line.german) }
  claim if has_usable_translation(line, @modules, @translations) { result is not :lacking(_) }

  if @is_german { return :current(line.german) }

  translated = @translations.get(line.module) else return :lacking(:missing)
  is_current = @current.has(line.module)
  if line.is_warning and not is_current { return :lacking(:outdated_warning) }

  text = translated.texts.get(line.id) else return :lacking(:incomplete)
  if is_current { return :current(text) }

  // A displaced passage's old words belong to another passage, which may be another machine's.
  if @displaced.get(line.module) is some(ids) and ids.has(line.id) { return :lacking(:incomplete) }

  // Old words with other references would send the reader to the wrong section.
  if prose.have_same_references(text, line.german) {
    :outdated(text)
  } else {
    :lacking(:incomplete)
  }
}

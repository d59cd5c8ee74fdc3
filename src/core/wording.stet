// Decides which words an edition may print for a line, in one language.
import ./content { Content }
import ./names { Name }
import ./obstacles { Gap }
import ./outline { Line }
import ./prose
import ./translation { Translation }

pub type Wording {
  is_german: Bool,
  translations: read Map<Name, Translation>,
  current: Set<Name>,  // The modules whose translations are current, so each is compared only once.
}

// `translations` are those in `language`, by module.
pub fn Wording.new(
  language: Str,
  modules: Map<Name, Content>,
  translations: Map<Name, Translation>,
) -> Wording {
  from translations

  var current = Set<Name>()
  for name, translated in translations {
    if modules.get(name) is some(source) and translated.is_current(source) { current.add(name) }
  }

  Wording { is_german: language == names.german, translations, current }
}

pub type Words = current(Str) | outdated(Str) | lacking(Gap)

pub fn Wording.of(self, line: Line) -> Words {
  if @is_german { return :current(line.german) }

  translated = @translations.get(line.module) else return :lacking(:missing)
  is_current = @current.has(line.module)
  if line.is_warning and not is_current { return :lacking(:outdated_warning) }

  text = translated.texts.get(line.id) else return :lacking(:incomplete)
  if is_current { return :current(text) }

  // Old words with other references would send the reader to the wrong section.
  if prose.have_same_references(text, line.german) {
    :outdated(text)
  } else {
    :lacking(:incomplete)
  }
}

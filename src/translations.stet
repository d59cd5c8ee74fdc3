// The routes by which translators work on one module in one language.
import error
import json { Json }
import server/db { Tx }
import server/http { SignedIn }
import server/verbs { Verbs }
import ./access { Translator }
import ./core/content { Kind }
import ./core/names { ForeignLanguage, Name }
import ./core/prose { Prose }
import ./core/translation { Mistake, Translation }
import ./modules
import ./refusals
import ./revisions { Revised, Saved }

pub fn add_routes(edit router: http.Router<Text>) {
  router.with(http.Options { max_body: 1 << 20 }, group => {
    group.change("PUT /modules/:name/translations/:language", save_translation)
  })

  router.query("GET /modules/:name/translations/:language", show_worksheet)
}

// The translator read the module at `source_revision`, and its translation at `base_revision`,
// which is 0 for a first one.
data TranslationBody is Json {
  source_revision: Size,
  base_revision: Size = 0,
  texts: Map<Name, Prose>,
}

fn save_translation(
  translator: Translator,
  edit tx: Tx,
  name: Name,
  language: ForeignLanguage,
  body: TranslationBody,
) -> Saved {
  // It replaces just the revision that the translator saw.
  claim before store(_, _, _, _, stored_revision, _) {
    stored_revision == body.base_revision + 1 and any revisions.current(_, asked) returned found {
      asked == :translation(name, language) and (found else 0) == body.base_revision
    }
  }

  // It's saved with the German of the revision that the translator read, and translates all of
  // that.
  claim before store(_, _, stored_name, stored_language, _, stored) {
    stored_name == name
      and stored_language == language
      and stored.texts == body.texts
      and stored.is_complete()
      and (any modules.find(_, asked) returned found {
        asked == name
          and found.revision == body.source_revision
          and any modules.Stored.decode(decoded) returned german {
            decoded == found
              and stored.german == german.passages()
              and stored.past_warnings == german.past_warnings
          }
      })
  }

  claim before store(_, _, _, _, _, stored) {
    every _, text in stored.texts { not prose.begins_with_warning_sign(text) }
  }

  for id, text in body.texts { refusals.check_passage(id, text) }

  module = modules.find(edit tx, name)
  revisions.check("module", body.source_revision, module.revision)
  source = module.decode()
  new = translation.of(source, body.texts) catch mistake { fail refusal(mistake) }

  current = revisions.current(edit tx, :translation(name, language))
  revision = revisions.next("translation", body.base_revision, current)
  store(edit tx, translator, name, language, revision, new)
  Saved { revision }
}

fn store(
  edit tx: Tx,
  translator: Translator,
  name: Name,
  language: ForeignLanguage,
  revision: Int,
  new: Translation,
) {
  tx.execute("""
    insert into {access.translations_to_edit(translator)} (language, module, revision, content)
    values ({language}, {name}, {revision}, {json.AsText(new)})
    on conflict (language, module) do update
    set revision = excluded.revision, content = excluded.content
    """)
}

fn refusal(mistake: Mistake) -> error.Error {
  match mistake {
    :untranslated(id) =>
      error.with_field(error.bad_request("has no text", code: "untranslated"), id)
    :no_such_passage(id) => {
      error.with_field(error.bad_request("isn't in the module", code: "no_such_passage"), id)
    }
    :other_references(id) => {
      reason: error.Sentence = "must have the same references as the German"
      error.with_field(error.bad_request(reason, code: "other_references"), id)
    }
  }
}

type State = missing | outdated | current

// All that a translator needs. `translated_from` is the German that `text` was made from.
data Worksheet is Json {
  source_revision: Int,
  revision: Int,
  kind: Kind,
  state: State,
  passages: List<Entry>,
}

data Entry { id: Name, german: Prose, text: Prose?, translated_from: Prose? }

fn show_worksheet(
  _: SignedIn<Text>,
  edit tx: Tx,
  name: Name,
  language: ForeignLanguage,
) -> Worksheet {
  module = modules.find(edit tx, name)
  source = module.decode()
  saved = tx.one<Revised<Translation>>("""
    select revision, content from {access.translations()}
    where language = {language} and module = {name}
    """)

  state: State = match saved {
    none => :missing
    some(found) => if found.content.value.is_current(source) { :current } else { :outdated }
  }

  earlier = saved?.content.value else Translation { german: [], texts: Map() }
  earlier_german = Map.of(earlier.german, passage => (passage.id, passage.text))
  passages = source.passages().map(passage => Entry {
    id: passage.id,
    german: passage.text,
    text: earlier.texts.get(passage.id),
    translated_from: earlier_german.get(passage.id),
  })

  revision = saved?.revision else 0
  Worksheet { source_revision: module.revision, revision, kind: source.kind, state, passages }
}

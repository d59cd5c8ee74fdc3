# Notes

## Rules that must always hold

README.md says when a passage is displaced, when a translation is strict, and when warnings have
changed.

1. No edition is ready or released unless each passage that it shows has a translation that may be
   printed. An outdated one may be, and the edition and its release then name its module. But it's
   withheld if the passage:
   - is in a warning, even if what changed is another passage of its module,
   - is displaced,
   - has other cross-references than it was translated with, or
   - has been reworded, and its translation is strict.
2. Outside warnings, reordering a module's passages with their ids and words intact never holds up a
   release.
3. Every cross-reference in an edition leads to exactly one section, which is in that edition. So no
   other section there has its label, or the whole number that it prints. Sections that nothing refers
   to may share either, as the owner has decided, and may be included twice. An edition with two
   chapters 7 may refer to 7.3 if just one of them has a 7.3.
4. Wherever a section with a `number` is printed, its printed number ends in that one. An edition that
   shows no such section is numbered in order from 1, with no gaps and no number twice, whatever the
   sections that it leaves out have.
5. An edition has all the text that applies to its machine, and no other, in every language. A
   warning never drops out because of an old translation or a misspelled option. The one limit is a
   step that takes another's id and isn't displaced, as "Keep a passage's id" in README.md explains.
6. Released text stays the same, character for character, whatever is edited later.
7. Once an edit has been answered, no release is saved that was assembled without it.
8. The editions that one call releases are released together, from the same modules, or not at all.
   Two calls that release a whole manual at once don't both release the same change.
9. On one server, a whole release never gets 503 just because others are saving or using keys.
10. An edition whose warnings have changed since its latest release is always among the reissues,
    unless its text is exactly as released. That includes a warning that now refers to another
    section, unless the release is from before those were recorded.
11. A translation never passes as current for German text that its translator didn't see, and nobody
    overwrites a revision of a module, a translation, a machine or a manual that they didn't see.
12. The translation job that holds up the most manuals comes first.
13. No passage is saved that begins with the warning sign.
14. Only editors change the German text or release a manual, and strangers see nothing.
15. Once a build has opened a database, no build that stores its data in an earlier form starts on it.

## Other rules

### Saving

- A name, an id or a label is 1 to 64 of a-z, 0-9, `-` and `_`. A language is a lower-case tag, such
  as `pt-br`, and never falls back to another. A path with any other name gets 404.
- A passage is only saved if it's one line, with a visible character and no tab or other control
  character. Unicode's line and paragraph separators count as line breaks. A character is visible
  unless Unicode lists it as white space or as ignorable by default.
- A passage can't have `[[` or `]]` except around a label. A translation needs the same references as
  the German in each passage, in any order.
- A list that's empty in a `when` asks for nothing, even `any_of`.
- A module may include one that doesn't exist yet, or make a cycle, and a manual's root needn't exist
  either. That only blocks the editions that reach it.
- A `number` that's `null` gets 400, though a `label` may be `null`. `7.0` is saved as 7.
- A save with a mistake in it gets its 400, even if its `base_revision` is stale too.
- Only the current revision is kept. Nothing is ever deleted, so to retire a manual, save it with no
  machines. Its releases stay.
- A module may be 256 KiB, with sections 16 deep and 50 options in each list of a condition. A
  translation may be 1 MiB. A machine may have 500 options, and a manual 500 machines and 100
  languages.

### Translations and jobs

- Modules are written in German (`de`), which needs no translation and has no jobs.
- Any change to a module's German passages, or to their ids or order, makes its translations
  outdated, even in a passage that this machine doesn't show. A change to only the conditions, labels
  or includes doesn't, since those are always taken from the German.
- A translation is current again if the German is changed back to what it was made from. A strict one
  stays strict even then, until it's saved again in its own language while its module is ordinary text.
- A module that prints none of its own passages in an edition needs no translation for it.
- A job counts each manual that it holds up once, however many of its machines wait, and even if it
  has an earlier release. Outdated text that may be released is a job that holds up no manual.

### Editions and releases

- Each line of a warning is marked with ⚠. Editors write the signal word themselves.
- An edition is `too_large` past 200,000 blocks, 48 levels of sections and includes, 4 MB of German
  or 16 MB of printed text. Past any but the last, it adds nothing to the translation jobs.
- Releasing an edition by itself makes another release, even if the text is the same.
- When a whole manual is released, a malformed name is `not_listed` like any other, and `null` in
  place of a list gets 400. It isn't taken for "all", since a release can't be undone.
- The 500 editions that one call may choose include those that turn out to be `unchanged`.

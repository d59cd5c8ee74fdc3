# Notes

## Open questions about the spec

None.

## Rules that must always hold

1. No manual is released with an outdated or missing translation of a warning that it includes.
2. Every cross-reference in an edition leads to exactly one section, which is in that edition. So
   no other section there has its label, or the number that it prints.
3. Released text stays the same, character for character, whatever is edited later.
4. An edition has all the text that applies to its machine, and no other, in every language. A
   warning never drops out because of an old translation or a misspelled option. There's one limit:
   a step that takes another's id, and isn't displaced, counts as a rewording, whatever happened to
   its condition. So where outdated text may be released, it prints the other step's translation,
   even if that step was for other machines.
5. A translation never passes as current for German text that its translator didn't see, and
   nobody overwrites a revision of a module, a translation, a machine or a manual that they didn't see.
6. The translation job that holds up the most manuals comes first.
7. Only editors change the German text or release a manual, and strangers see nothing.
8. No edition is ready or released with the old translation of a displaced passage. README.md says
   when a passage is displaced.
9. Outside warnings, reordering a module's passages with their ids and words intact never holds up a
   release.
10. Once an edit has been answered, no release is saved that was assembled without it.
11. No edition is ready or released with a strict translation of German that has since been
    reworded. README.md says when a translation is strict.
12. No passage is saved that begins with the warning sign.
13. An edition whose warnings have changed since its latest release is always among the reissues,
    unless its text is exactly as released. That includes a warning that now refers to another
    section, unless the release is from before those were recorded. README.md says when warnings
    have changed.
14. The editions that one call releases are released together, from the same modules, or not at all.
15. Two calls that release a whole manual at once don't both release the same change.
16. Wherever a section with a `number` is printed, its printed number ends in that one.
17. An edition that shows no section with a `number` is numbered in order from 1, with no gaps and no
    number twice. A `number` that it doesn't show changes nothing in it.
18. Once a build has opened a database, no build that stores its data in an earlier form starts on it.
19. On one server, a whole release never gets 503 just because others are saving or using keys.

## Other rules

- Modules are written in German (`de`), which needs no translation and has no jobs.
- A name, an id or a label is 1 to 64 of a-z, 0-9, `-` and `_`. A language is a lower-case tag, such
  as `pt-br`, and never falls back to another. A path with any other name gets 404.
- A passage is only saved if it's one line, with a visible character and no tab or other control
  character. Unicode's line and paragraph separators count as line breaks. It can't have `[[` or
  `]]` except around a label.
- A character is visible unless Unicode lists it as white space or as ignorable by default.
- A passage may begin with a number, though it then looks like a heading.
- A list that's empty in a `when` asks for nothing, even `any_of`.
- A module may include one that doesn't exist yet, or make a cycle. That only blocks the editions
  that reach it.
- Sections may share a label, and a section may be included twice, unless the edition refers to it.
- Two sections may print the same number, unless the edition refers to one of them. The owner has
  decided that.
- A `number` may be lower than the one before it. Only whole printed numbers are compared, so an
  edition with two chapters 7 may refer to 7.3 if just one of them has a 7.3.
- A `number` that's `null` gets 400, though a `label` may be `null`. `7.0` is saved as 7.
- A translation needs the same references as the German in each passage, in any order.
- Any change to a module's German passages, or to their ids or order, makes its translations
  outdated, even in a passage that this machine doesn't show. A change to only the conditions,
  labels, numbers or includes doesn't, since those are always taken from the German.
- An outdated translation of ordinary text may be released, and the edition and its release name
  those modules. But a passage holds up the editions that show it if it has no translation at all,
  if its translation has other cross-references than the German now has, if it's displaced, or if
  it's been reworded and its translation is strict.
- A translation is current again if the German is changed back to what it was made from.
- A module that prints none of its own passages in an edition needs no translation for it.
- An ordinary module counts as a warning in an edition where a warning includes it, since the reader
  sees it as part of the warning.
- A strict translation stays strict if the German is changed back, until it's saved again while its
  module is ordinary text. Each language is judged by itself.
- Each line of a warning is marked with ⚠. Editors write the signal word themselves.
- A job counts each manual that it holds up once, however many of its machines wait, and even if it
  has an earlier release. The number of editions breaks a tie, and then the module's name.
- A blocked preview waits for the ranking of its jobs, and doesn't give its obstacles sooner.
- Outdated ordinary text that may be released is listed as a job that holds up no manual.
- A save with a mistake in it gets its 400, even if its `base_revision` is stale too.
- Only the current revision is kept. Nothing is ever deleted, so to retire a manual, save it with no
  machines. Its releases stay.
- Releasing an edition by itself makes another release, even if the text is the same. Releasing its
  whole manual doesn't.
- A warning's passage has no current translation whenever its module's translation is outdated, even
  if the passage that changed is another one.
- When a whole manual is released, a malformed name is `not_listed` like any other, and `null` in
  place of a list gets 400. It isn't taken for "all", since a release can't be undone.
- The 500 editions that one call may choose include those that turn out to be `unchanged`.
- A module may be 256 KiB, with sections 16 deep and 50 options in each list of a condition. A
  translation may be 1 MiB. A machine may have 500 options, and a manual 500 machines and 100
  languages.
- An edition is `too_large` past 200,000 blocks, 48 levels of sections and includes, 4 MB of German
  or 16 MB of printed text. Past any but the last, it adds nothing to the translation jobs.

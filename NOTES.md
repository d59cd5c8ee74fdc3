# Notes

## Open questions about the spec

- **May an outdated translation of ordinary text be released?** The spec only forbids it for
  warnings. So it may, and the edition and its release name those modules. But a passage holds up
  the release if it has no translation at all, or if its translation has other cross-references
  than the German now has.
- **What makes a translation outdated?** Any change to the German passages of its module, or to
  their ids or order, even in a passage that this machine doesn't show. A change to only the
  conditions, labels or includes doesn't, since those are always taken from the German.
- **Is an ordinary module a warning when a warning includes it?** Yes, in that edition, since the
  reader sees it as part of the warning.
- **What's counted as a manual that a job holds up?** Each manual once, however many of its
  machines wait, and even if it has an earlier release. The number of editions breaks a tie.

## Rules that must always hold

1. No manual is released with an outdated or missing translation of a warning that it includes.
2. Every cross-reference in an edition leads to exactly one section, which is in that edition.
3. Released text stays the same, character for character, whatever is edited later.
4. An edition has all the text that applies to its machine, and no other, in every language. A
   warning never drops out because of an old translation or a misspelled option.
5. A translation never passes as current for German text that its translator didn't see, and no
   editor overwrites a module's revision that they didn't see.
6. The translation job that holds up the most manuals comes first.
7. Only editors change the German text or release a manual, and strangers see nothing.

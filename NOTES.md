# Notes

## Open questions for the owner
None.

## Rules that must always hold
1. Nothing that we restricted, and nothing beneath it, ever shows in a glossary.
2. Our spellings come out exactly as we typed them, and our files are never changed.
3. An example that could belong to two meanings is flagged, and never given to one of them.
4. Each lesson's full glossary has all of that lesson's meanings, in our own syllabary order.
5. A word counts as taught only if we entered that very form, in this lesson or an earlier one. In an edition, it also has to be one that the edition shows.
6. A cross-reference that leads nowhere is reported.
7. No line of the word list that was joined to another is ever printed, so long as it kept its backslash.
8. An entry with nothing written for its meanings is always flagged.
9. A restricted word stays out of the glossaries, whichever apostrophe it's typed with.
10. Apart from headwords, an edition never shows the text of a tag that we didn't list for it, nor any words of the program's own.
11. An edition never shows anything from the word list that the full glossary doesn't.
12. After a successful publishing, none of our pages is out of date, whatever its line endings, and no teacher's copy is lost. The one limit is that a full glossary's page that's copied to another `lesson-N.html` is taken for that lesson's page, and is replaced or removed.
13. Each meaning in a list of untaught words is one that we entered for that very word, exactly as we typed it.
14. Giving a word's meaning doesn't make it taught, and changes none of the list's words, their remarks or their order.
15. Spellings that differ by a tone mark are different words.
16. No label prints a restricted word.
17. Nothing in a restricted headword's entry is shown unless we ask for it, even a line that's out of place. No flag quotes such a line.

## Other rules
- A mistake that could hide a restriction stops the run, and nothing is made: a line with no tag, an undeclared tag, a second tag or any other backslash in a field's text, a `!` that's apart from its tag, a control character, an empty headword, or a field before the first headword.
- A field is never wrapped onto a second line, and the word list has no comments. The settings may have comment lines, which begin with `#`, and backslashes after a line's tag.
- Blank lines, indentation and the spaces around a field's text mean nothing. A field with only invisible characters is empty.
- An example could belong to two meanings when it follows meanings that are listed with nothing between them, when it comes before the meanings, or when a line of the whole entry has cut it off from them. Any other example belongs to the meaning above it. If the settings allow an example under the headword, those last two kinds go there instead.
- The rule for an unclear example holds for every tag, so a translation after two examples in a row, or a lesson after two meanings in a row, is flagged and left out too.
- A field that's cut off from its parent goes back to it if there's no other choice. One that comes before its parent is always flagged, and so is one that's only declared for another kind of headword.
- A field that may be under the headword goes there once another line of the whole entry has ended the meaning. If it might be beneath an earlier mark, it's flagged and left out instead, unless it's a lesson or is marked itself. That goes for the note in `\ge!`, `\ph`, `\nt`, and for a note after `\xv!` and the meaning's `\ls`.
- Lessons are whole numbers, and are taught in rising order.
- A meaning's own lessons replace its headword's. A lesson field may list several, as in `1, 4`. One that's empty or restricted names none, and one that isn't a number names none and is flagged.
- A headword is flagged once with "has no meaning" if none of its meanings has any text, on its own line or on one beneath it other than a lesson. Restricted text counts. An example whose place is unclear is beneath no meaning, so it doesn't.
- A meaning with no lesson is in no glossary, except beside an untaught word. It's only flagged if another meaning of its entry has one.
- A full glossary shows its lesson's meanings with what's beneath them, and the other fields of their entries. Empty fields are left out, but one with something beneath it is shown as a dash, or as a bare bullet if it's a meaning. That bullet is in the meaning's own lesson, even if all that's beneath it is in another. A lesson with nothing to show has no glossary.
- A cross-reference names one headword or form, in any lesson. If it leads nowhere, or only to its own entry, it's flagged and left out. Its punctuation only counts if it has no words.
- Entries that are spelled alike stay separate, in the order that they were typed.
- In sorting, the longest letter that fits is read, a space comes first, and punctuation that isn't in the order doesn't count, except that a hyphen or an apostrophe keeps `t-la` from being read as `tla`. Any other character that isn't in the order sorts last, and is flagged in a headword.
- Capitals don't make a different spelling, so a word that begins a sentence matches its entry. Accents and tone marks do.
- A tone mark or accent that stands by itself (any of Unicode's modifier symbols, such as `˥`, `´` and the backtick) is part of its word, like a letter, whether or not it's in the order. But a word with no letter, such as a lone `^`, isn't listed as untaught.
- Words end at spaces and punctuation, except for a hyphen, an apostrophe inside a word, and punctuation that's in the order. Invisible characters don't count when they're compared, and nor does the way that an accent was typed.
- An unrestricted line that uses a restricted headword or form is flagged and left out. A spelling that's also entered without a restriction may be used, since two words can be spelled alike. Hyphens count there, so an unrestricted stem doesn't lift the restriction from a word.
- A zero-width space ends a word too, but a restricted word is recognized with any number inside it, unless its parts are then an unrestricted phrase. It's also recognized beside punctuation that's in the order, such as `?`, unless that makes a word which was entered without a restriction.
- A restricted word is also recognized with tone marks beside it, or in or for its gaps, even marks that are in the order. It's only let through if the whole of it, with those marks, was entered without a restriction. As with `?`, a word may be taken to end at a mark, so if `ama˥` is restricted, `ama˥da` has to be entered before it's used.
- In looking for restricted words, `'`, `‘`, `’` and `ʼ` count as one mark, anywhere in a word, whichever of them the order has, if any. An unrestricted word is only let through with the very apostrophes that it was entered with. A quote can't be told from an apostrophe, so if `ada'` is restricted, `‘ada’` is flagged even though `ada` isn't. If the order has an apostrophe, a phrase can be missed when one of its words is in single quotes, as `a'ma da` is in `‘a’ma’ da`. Teaching, cross-references and sorting tell the four apart.
- A restricted word is also recognized with `'`, `‘` or `’` taken for a gap, unless that mark is in the order. So is one with `ʼ` in the line, if the order has none of the four.
- A headword or a form is taught by the first glossary that shows it. A phrase teaches its words only where they stand together, whatever punctuation is between them. Numbers aren't listed as untaught.
- A full glossary gives an untaught word the meanings of every headword and form that matches it, as in teaching. A phrase gives none to its words. A headword or a form has all of its entry's meanings, at any depth and in any lesson or none, but a form that's beneath a meaning has only the nearest.
- Those meanings come in the order of their lines, each with only its own text. An empty one is skipped, and so is one whose text is exactly that of one already given. With none to give, there's no colon.
- A meaning that's restricted, unclear or left out, or is beneath a line that is, is never given for an untaught word, and nothing shows that it was skipped. Nor does such a headword or form give any. If a form's nearest meaning is empty or can't be given, no other takes its place. Restricted words are looked for in each meaning by itself, and not across the semicolon between two.
- An edition's lines may write a tag with its backslash or without. Its wording is the rest of the line, as it was typed, and is missing if it has only invisible characters.
- An edition may list or label any declared tag, even one that it can never show, such as a lesson's. A label doesn't list its tag, and a bare bullet or a dash has no label. A headword has one if the edition gives it one.
- A tag's label or an edition's wording that uses a restricted word is flagged even if it would never be printed. Those flags come in the order of the settings' lines.
- If a role's own label, such as `Note`, uses a restricted word, the field is printed with no label. That isn't flagged, since the writers didn't type it. The program's other words, such as `Lesson`, aren't checked.
- An edition lists an untaught word once, as it's spelled in the first example where it isn't taught. If there are no such words, the heading is left out too.
- Publishing changes nothing if a page would replace a file that wordkeeper didn't make. Edits to one of its own pages are lost, unless the page is given another name, such as `lesson-1-mine.html` or `my-lesson-1.html`. Such a copy is never taken back. A full glossary's page needs a name that no full glossary's page could have. For an edition's page, any other name will do, even another lesson's or another edition's.
- A page is known by its name and its first two lines, whatever their endings, and with or without a byte-order mark, even UTF-16's. If those lines are edited, it's taken for a teacher's file.
- A folder or a link is never taken for an edition's page. A file that has such a page's name and can't be read stops publishing before anything changes, since it might be a page that's out of date.
- If both an edition and a lesson are gone, the page's removal is put down to the edition.

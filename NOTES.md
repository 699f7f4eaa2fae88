# Notes

## Rules that must always hold
1. Nothing that we restricted, and nothing beneath it, ever shows in a glossary. A restricted headword covers its whole entry, even a line that's out of place, and no outline or flag shows that text unless we ask for it. A restricted word also stays out of every other field, label, title and heading, whichever apostrophe it's typed with. The exceptions are:
   - The limits that README.md lists under "What a restriction doesn't cover". One is for apostrophes: if the order has one, `a'ma da` is missed in `‘a’ma’ da`.
   - Apart from a role's own label, the program's words, such as `Lesson`, aren't checked.
   - Each field is searched by itself, so a restricted phrase isn't found across the semicolon between two of an untaught word's meanings.
   - The flag for a character that isn't in the order quotes that character, even from a restricted headword.
2. Our spellings come out exactly as we typed them, and our files are never changed.
3. An example that could belong to two meanings is flagged, and never given to one of them. The same holds for every tag, such as a translation after two examples in a row.
4. Each lesson's full glossary has all of that lesson's meanings, in our own syllabary order.
5. A word counts as taught only if we entered that very form, in this lesson or an earlier one. In an edition, it also has to be one that the edition shows.
6. Spellings that differ by a tone mark are different words.
7. A cross-reference that leads nowhere is reported.
8. No line of the word list that was joined to another is ever printed, so long as it kept its backslash.
9. An entry with nothing written for its meanings is always flagged.
10. An edition never shows anything from the word list that the full glossary doesn't. Apart from headwords, it never shows the text of a tag that we didn't list for it, nor any words of the program's own.
11. Each meaning in a list of untaught words is one that we entered for that very word.
12. After a successful publishing, none of our pages is out of date, whatever its line endings, and no teacher's copy is lost. The exceptions are:
    - A full glossary's page that's copied to another `lesson-N.html` is taken for that lesson's page, and is replaced or removed.
    - A run publishes the word list as it was when the run began, even if a later run has published a newer one since.

## Other rules

### Reading the files
- A mistake that could hide a restriction stops the run, and nothing is made: a line with no tag, an undeclared tag, a second tag or any other backslash in a field's text, a `!` that's apart from its tag, a control character, an empty headword, or a field before the first headword.
- The word list has no comments. The settings may have whole lines of comment, which begin with `#`, and backslashes after a line's tag. They may name a tag with its backslash or without.
- Blank lines, indentation and the spaces around a field's text mean nothing. A field with only invisible characters is empty.

### Grouping
- An example also could belong to two meanings when it comes before them, or when a line of the whole entry has cut it off from them. If the settings allow an example under the headword, it goes there instead.
- A field that's cut off from its parent goes back to it if there's no other choice. One that comes before its parent is always flagged, and so is one that's only declared for another kind of headword.
- A field that may be under the headword goes there once another line of the whole entry has ended the meaning. If it might be beneath an earlier mark, it's flagged and left out instead, unless it's a lesson or is marked itself. That goes for the note in `\ge!`, `\ph`, `\nt`, and for a note after `\xv!` and the meaning's `\ls`.
- Restricted text counts as something written for a meaning. An example whose place is unclear is beneath no meaning, so it doesn't.

### Lessons and glossaries
- Lessons are whole numbers, and a lesson field may list several, as in `1, 4`. One that's restricted names none, and one that isn't a number names none and is flagged.
- A meaning's own lessons replace its headword's. A meaning with no lesson is in no glossary, except beside an untaught word, and is only flagged if another meaning of its entry has one.
- A full glossary leaves out an empty field, but one with something beneath it is shown as a dash, or as a bare bullet if it's a meaning. Neither has a label. That bullet is in the meaning's own lesson, even if all that's beneath it is in another. A lesson with nothing to show has no glossary.
- A cross-reference names one headword or form. Its punctuation only counts if it has no words.

### Words and their order
- Words end at spaces, zero-width spaces and punctuation, except for a hyphen, a `'` or `’` inside a word, and punctuation that's in the order. A tone mark is any of Unicode's modifier symbols, such as `˥`, `´` and the backtick, and is part of its word whether or not it's in the order.
- Capitals, invisible characters and the way that an accent was typed don't make a different spelling. An accent does, and so does another apostrophe, except in looking for restricted words.
- In sorting, the longest letter that fits is read, a space comes first, and punctuation that isn't in the order doesn't count, except that a hyphen or an apostrophe keeps `t-la` from being read as `tla`. Any other character that isn't in the order sorts last, and is flagged in a headword. Entries that are spelled alike stay separate, in the order that they were typed.

### Restricted words
- A restricted word is recognized wherever a reader might take it for a word:
  - with zero-width spaces inside it, or beside punctuation, even a `?` that's in the order.
  - with tone marks beside it, or in or for its gaps, even marks that are in the order. So if `ama˥` is restricted, `ama˥da` is held back.
  - with any of `'`, `‘`, `’` and `ʼ` for another, anywhere in it. A quote can't be told from an apostrophe, so if `ada'` is restricted, `‘ada’` is flagged even though `ada` isn't.
  - with `'`, `‘` or `’` taken for a gap, unless that mark is in the order, or with `ʼ` in the line taken for one, if the order has none of the four.
- What's recognized is only let through if the whole of it was entered without a restriction, with the very same hyphens, apostrophes, tone marks and punctuation of the order. So an unrestricted stem doesn't lift the restriction from a word.
- A label, a title or a heading that uses a restricted word is flagged even if it would never be printed, in the order of the settings' lines. A role's own label, such as `Note`, is dropped with no flag, since the writers didn't type it.

### Words that aren't taught yet
- A phrase teaches its words where they stand together, whatever punctuation is between them. A word with no letter, such as a number or a lone `^`, isn't listed.
- A word's meanings come in the order of their lines, from every headword and form that matches it. With none to give, there's no colon.
- A headword or a form that's held back gives no meanings. Nothing shows that a meaning was skipped, and if it's a form's nearest, no other takes its place.
- An edition lists a word as it's spelled in the first example where it isn't taught. If there are no such words, the heading is left out too.

### Editions
- An edition's wording is the rest of its line, as it was typed, and is missing if it has only invisible characters.
- An edition may list or label any declared tag, even one that it can never show, such as a lesson's. A label doesn't list its tag. A headword has a label if the edition gives it one.

### Publishing
- A page is known by its name and its first two lines, whatever their endings, and with or without a byte-order mark, even UTF-16's. If those lines are edited, it's taken for a teacher's file. So is an edition's page under any other name, even another lesson's or another edition's.
- A folder or a link is never taken for an edition's page. A file that has such a page's name and can't be read stops publishing before anything changes, since it might be a page that's out of date.
- If both an edition and a lesson are gone, the page's removal is put down to the edition.

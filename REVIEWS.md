# Reviews
The first review's three bugs have been fixed, and so have bugs 1 and 4 of the second. The owner has
settled the rest as the program behaves.

## 2027-01-07, of commit 45ca29d
Three bugs were seen in the built program. The settings are sample/settings.txt, with any lines that
a case adds. In a word list, ` | ` stands for a line break.

### What was tried
- Grouping around marks, with lines out of turn, meanings in a row, nested meanings and sub-entries.
- About 30,000 random word lists with odd punctuation, accents and invisible characters. None
  crashed, and no marked line was printed. A few restricted words got through, with a symbol that
  Unicode can encode in two ways, such as `≠` or the Greek question mark. No writer would type those.
- Files that were empty, cut short, doubled, linked, piped or had CR LF. Pages with HTML in their text.
- Publishing beside odd names, links and folders, into a nested folder, twice at once, and killed.
- 50,000 entries in 2,000 lessons, a verb with 21,000 forms, and an example of 200,000 words. None
  took over 5 seconds.

### Bugs, worst first
**1. Some tone marks are ignored, so a restricted word is printed and two words are taken for one.**
Add `\order a d m`, and run `glossary` on:

    \lx! ama˥ | \ge secret | \lx ama˩ | \ls 1 | \ge salt | \xv ama˩ ama˥

- Right: the example is flagged and left out. NOTES.md says that accents and tone marks make a
  different spelling, and that only the same spelling lifts a restriction. It also says that a
  headword is flagged for a character that's neither punctuation nor in the order.
- Seen: lesson 1 prints `ama˩ ama˥`, with no flag and exit 0. The same goes for `a´ma` and ``a`ma``.
  With `áma` and `àma`, or with the marks in the order, the example is left out.

With the same settings and no restriction:

    \lx ama˥ | \ls 3 | \ge water | \lx ama˩ | \ls 2 | \ge salt | \lx da | \ls 1 | \ge d | \xv da ama˥

- Right: lesson 1 lists `ama˥ (taught in lesson 3): water`, by rules 2, 5 and 13.
- Seen: `ama (taught in lesson 2): water; salt`, with exit 0. The spelling, the lesson and the
  meanings are all wrong. Likewise, teaching `ama˩` teaches `ama˥`, `\cf ama˩` passes when only
  `ama˥` is entered, and `a˥da` is listed as the two words `a` and `da`.

**2. A restricted word in a tag's label is printed.** Add
`\tag st note under ge: From the ᏅᏓ story`, and run `glossary` or `publish` on:

    \lx! ᏅᏓ | \ge sun | \lx ᎠᎹ | \ls 1 | \ge water | \st cold

- Right: ᏅᏓ is in no glossary, by rules 1 and 9, and the writers are told. This isn't one of the
  README's three limits, and the same word in an edition's `\label` is flagged and dropped.
- Seen: the glossary and lesson-1.html have `From the ᏅᏓ story: cold`, with no flag and exit 0.

**3. A page whose line endings have changed is never taken back, and still shows what's restricted.**
Add `\edition pupils fm xv`, and run `publish --out pages` on:

    \lx ᎠᎹ | \ls 1 | \ge water | \lx ᏅᏓ | \ls 2 | \ge sun

Give lesson 2's pages CR LF, as an editor or a checkout on Windows may, with
`sed -i 's/$/\r/' pages/*-2.html`. Change `\lx ᏅᏓ` to `\lx! ᏅᏓ`, and publish again.

- Right: both pages are removed, or at least the run doesn't succeed. Rule 12 says that no edition's
  page is out of date after a successful publishing, and NOTES.md says that only another name keeps
  an edited page. These have their own names, and still say that wordkeeper will remove them.
- Seen: `Saved 2 pages in pages.` and exit 0. lesson-2.html and pupils-lesson-2.html are still there,
  with ᏅᏓ. A byte-order mark at the start of a page does the same.

### For the owner to decide
Each of these was seen, and could hurt. Most follow from a rule in README.md or NOTES.md.

1. An unrestricted entry silently lifts a restriction. If `\lx! ᏅᏓ` is also entered as `\lx ᏅᏓ`, say
   by accident, every example may use it. So may they if the other entry is `___ ᏅᏓ?`, `*ᏅᏓ`, `ᏅᏓ…`, or
   the stem `ᏅᏓ–` with the dash that a word processor makes of a hyphen. Should that be flagged?
2. Punctuation that isn't in the order is dropped from a word's end, with no flag. So `ama:` is taken
   for `ama`, and `ada'` for `ada`, with the results of bug 1. The frame `\lx ___ ᎠᏆᏚᎵᎭ` gives its
   meaning, "I want ___", to the bare word.
3. Other ways that restricted text is printed with no flag:
   - `\fm! ᏅᏓ, ᎩᏟ` restricts the phrase, and neither of its words.
   - With `'` in the order and `a'ma` restricted, `a´ma`, `aʻma` and `a′ma` are printed.
   - With `ᎩᏟ ᏪᏌ` restricted, two meanings can join up as `like ᎩᏟ; ᏪᏌ too`.
   - A line that's joined to the one before and has lost its backslash is printed with it.
4. `\ls! 2` keeps a meaning out of lesson 2, but it's still printed beside an untaught word.
5. Ctrl-C during `publish` can leave a hidden `.lesson-99.html.….saving~` that holds the page. If the
   lesson's words are then restricted, a successful publishing leaves that file in the folder.
6. A `publish` that's paused while the word list changes and is published again then puts its older
   pages back, with what has been restricted since. Both runs exit with 0.
7. An empty or shortened word list removes the missing lessons' pages, and any edits, with exit 0.
8. Words can drop out with no flag. An empty `\ls` that's left from a template takes its meaning out
   of the headword's lesson. If meanings may be under a form, as in a sub-entry, a form whose only
   meaning is empty or restricted is in no glossary, though it's shown if it has none.
9. A glossary may say "See also" of a word that's in no lesson. It says "not in the word list" of a
   form that's entered, if that form's place is unclear.
10. The flag for a letter that isn't in the order quotes that letter, even from a restricted headword.

## 2027-01-07, second review, of commit 05a1742
Five more bugs were seen in the built program. The code hasn't changed since the review above, so its
bugs are still open. Cases are written as they are there.

### What was tried
- 6,000 random hierarchies, half with two kinds of headword. Shuffling the entries or changing hidden
  text never changed a glossary, and no edition showed too much. They met bugs 1 and 5, and no crash.
- Following the flags' advice. Restricted phrases, and restricted words beside quotes, digits,
  hyphens and zero-width spaces. Small Cherokee letters, other scripts, and odd lesson numbers.
- Odd arguments and file names, a full disk for the output, and two word lists in one folder.
- 200 stories beside a restricted formula of 300 words, 20,000 restricted entries, 30 editions, and
  5,000 words that are each in up to 180 lessons. None took over 9 seconds. Gap 9 has a slow case.
- The pages still haven't been drawn, as there was no browser to do it with.

### Bugs, worst first
**1. A restricted headword of a second kind doesn't restrict all of its entry.** Add
`\tag nm headword`, and run `glossary`, `publish` and `outline` on:

    \nm! ᏅᏓ | \fm ᎩᏟ | \ge secret | \lx ᎠᎹ | \ls 1 | \ge water | \xv ᎠᎹ ᎩᏟ

- Right: the example is flagged and left out, and the outline hides lines 2 and 3. README.md says
  that a `!` restricts everything beneath it. Under `\lx!`, that holds even for lines that are unclear.
- Seen: the glossary and the pages show `ᎠᎹ ᎩᏟ`, and list ᎩᏟ as not taught yet. Without
  `--show-restricted`, the outline prints `ᎩᏟ` and `secret`, indented under `\nm [restricted]`. It exits
  with 1, but only flags lines 2 and 3 for their place. A broken `\cf` there is quoted in its flag too.
  The same happens with `\tag nm restricted headword` and no `!`.

**2. A restricted phrase is printed if one of its words is in single quotes.** Add `\order a d m '`,
and run `glossary` on:

    \lx! a'ma da | \ge secret | \lx ma | \ls 1 | \ge open | \xv ‘a’ma’ da

- Right: the example is flagged and left out, by rule 9. So it is with `‘a'ma’ da`, `“a’ma” da` and
  `a’ma da`, or if the order has no apostrophe.
- Seen: `‘a’ma’ da` is printed, with no flag and exit 0. Nor is `'a'ma' da` flagged.

**3. A zero-width space lets a restricted word through, if its halves are an unrestricted phrase.**
Run `glossary` on this, with U+200B in place of `<ZWSP>`:

    \lx! ᎠᎹᏯ | \ge secret | \lx ᎠᎹ Ꮿ | \ls 1 | \ge open | \xv ᎠᎹ<ZWSP>Ꮿ

- Right: the example is flagged and left out, as it is without the U+200B or without the phrase.
  NOTES.md says that a restricted word is recognized with any number of them inside it.
- Seen: it's printed, and looks just like ᎠᎹᏯ, with no flag and exit 0.

**4. Following the flag on an unclear lesson takes a meaning out of its glossary.** Run `check` on:

    \lx ᏅᏓ | \ls 1 | \ge sun | \ge moon | \ls 2

The `\ls 2` is meant for "moon", so do as the flag says: "put an empty \ls below the one before".

- Right: the advice leaves "sun" in lesson 1, as a `\ls 1` or an empty `\xv` below it would. The
  writers only meant to say where line 5 belongs.
- Seen: "sun" is now in no glossary, lesson 1 is gone, and `check` finds nothing and exits with 0.
  Gap 8 above has the rule for an empty `\ls`, but here it's the program that asks for one.

**5. A word counts as taught by a lesson that has none of its meanings.** Add
`\tag sg meaning under ge` and `\tag sl lesson under sg`, and run `glossary` or `untaught` on:

    \lx ᏅᏓ | \ls 1 | \ge | \sg sun | \sl 3 | \lx ᎠᎹ | \ls 2 | \ge water | \xv ᎠᎹ ᏅᏓ

- Right: there's no lesson 1, and lesson 2 lists `ᏅᏓ (taught in lesson 3): sun`, as it does with
  `\ge sun | \ls 3`. NOTES.md says that a meaning's own lessons replace its headword's, and that an
  empty field is left out unless it has something beneath it.
- Seen: lesson 1 has ᏅᏓ and a bare bullet with nothing beneath it. Lesson 2 lists no untaught word,
  and there's no flag.

### For the owner to decide
Each of these was seen, and could hurt. None raises a flag unless it says so.

1. More ways that a restricted word is printed, as it's only known by the spellings that were entered:
   - With a footnote's or a homograph's number, as in `ᏅᏓ²` or `ᏅᏓ1`.
   - With `-` in the order and `a-da` restricted, with a non-breaking hyphen, which looks the same.
   - As its `\ph`, in another entry's note.
   - If the restricted form was typed with a Latin `D` for `Ꭰ`. Only headwords are checked for that.
2. In the sample's hierarchy nothing is under a form. So after `\fm! ᏅᏓ`, its `\ph nvda` and its `\nt`
   go to the headword, and are printed.
3. A teacher's copy, such as `my-lesson-2.html`, goes on showing what has been restricted since.
   Should `publish` name the copies that it finds?
4. Without `--show-restricted`, `outline` prints the lines that are flagged for using a restricted word.
5. If each form has its own meaning beneath it, an untaught form gets them all, as in
   `ᎠᏆᏚᎵᎭ (taught in lesson 2): he wants it; I want it; you want it`.
6. Meanings in a row only make an example unclear if they're at one depth. After `\ge`, `\sg` and `\ge`,
   one that may be under either tag goes to the last. README.md's proved rule doesn't give that limit.
7. `‘` ends a word, though `'` and `’` inside one don't. So `a‘ma` is listed as `a` and `ma`, with the
   lesson and the meanings of `ma`.
8. A comment at the end of an `\order` line is read as letters. With `# Latin letters, too`, the comma
   becomes part of a word, and `ama,` is "not in the word list". `\ls ,` names no lesson.
9. One entry with 21,000 meanings, each with an example that a `\ph` has cut off, takes 64 seconds and
   4 GB to flag. With 1,000 it takes 0.1 seconds, so it isn't counted as a bug.

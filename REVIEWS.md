# Reviews

## 2027-01-07, of commit 45ca29d
Three bugs were seen in the built program. The settings are sample/settings.txt, with any lines that
a case adds. In a word list, ` | ` stands for a line break.

### What was tried
- Grouping around marks, with lines out of turn, meanings in a row, nested meanings and sub-entries.
- About 30,000 random word lists with odd punctuation, accents and invisible characters. None
  crashed, and no marked line was printed. A few restricted words got through, with a symbol that
  Unicode can encode in two ways, such as `≠` or the Greek question mark. No writer would type those.
- Files that were empty, cut short, doubled, linked, piped or had CR LF. Pages with HTML in their text.
- Publishing beside odd names, links and folders, into a nested folder, twice at once, and killed.
- 50,000 entries in 2,000 lessons, a verb with 21,000 forms, and an example of 200,000 words. None
  took over 5 seconds.

### Bugs, worst first
**1. Some tone marks are ignored, so a restricted word is printed and two words are taken for one.**
Add `\order a d m`, and run `glossary` on:

    \lx! ama˥ | \ge secret | \lx ama˩ | \ls 1 | \ge salt | \xv ama˩ ama˥

- Right: the example is flagged and left out. NOTES.md says that accents and tone marks make a
  different spelling, and that only the same spelling lifts a restriction. It also says that a
  headword is flagged for a character that's neither punctuation nor in the order.
- Seen: lesson 1 prints `ama˩ ama˥`, with no flag and exit 0. The same goes for `a´ma` and ``a`ma``.
  With `áma` and `àma`, or with the marks in the order, the example is left out.

With the same settings and no restriction:

    \lx ama˥ | \ls 3 | \ge water | \lx ama˩ | \ls 2 | \ge salt | \lx da | \ls 1 | \ge d | \xv da ama˥

- Right: lesson 1 lists `ama˥ (taught in lesson 3): water`, by rules 2, 5 and 13.
- Seen: `ama (taught in lesson 2): water; salt`, with exit 0. The spelling, the lesson and the
  meanings are all wrong. Likewise, teaching `ama˩` teaches `ama˥`, `\cf ama˩` passes when only
  `ama˥` is entered, and `a˥da` is listed as the two words `a` and `da`.

**2. A restricted word in a tag's label is printed.** Add
`\tag st note under ge: From the ᏅᏓ story`, and run `glossary` or `publish` on:

    \lx! ᏅᏓ | \ge sun | \lx ᎠᎹ | \ls 1 | \ge water | \st cold

- Right: ᏅᏓ is in no glossary, by rules 1 and 9, and the writers are told. This isn't one of the
  README's three limits, and the same word in an edition's `\label` is flagged and dropped.
- Seen: the glossary and lesson-1.html have `From the ᏅᏓ story: cold`, with no flag and exit 0.

**3. A page whose line endings have changed is never taken back, and still shows what's restricted.**
Add `\edition pupils fm xv`, and run `publish --out pages` on:

    \lx ᎠᎹ | \ls 1 | \ge water | \lx ᏅᏓ | \ls 2 | \ge sun

Give lesson 2's pages CR LF, as an editor or a checkout on Windows may, with
`sed -i 's/$/\r/' pages/*-2.html`. Change `\lx ᏅᏓ` to `\lx! ᏅᏓ`, and publish again.

- Right: both pages are removed, or at least the run doesn't succeed. Rule 12 says that no edition's
  page is out of date after a successful publishing, and NOTES.md says that only another name keeps
  an edited page. These have their own names, and still say that wordkeeper will remove them.
- Seen: `Saved 2 pages in pages.` and exit 0. lesson-2.html and pupils-lesson-2.html are still there,
  with ᏅᏓ. A byte-order mark at the start of a page does the same.

### For the owner to decide
Each of these was seen, and could hurt. Most follow from a rule in README.md or NOTES.md.

1. An unrestricted entry silently lifts a restriction. If `\lx! ᏅᏓ` is also entered as `\lx ᏅᏓ`, say
   by accident, every example may use it. So may they if the other entry is `___ ᏅᏓ?`, `*ᏅᏓ`, `ᏅᏓ…`, or
   the stem `ᏅᏓ–` with the dash that a word processor makes of a hyphen. Should that be flagged?
2. Punctuation that isn't in the order is dropped from a word's end, with no flag. So `ama:` is taken
   for `ama`, and `ada'` for `ada`, with the results of bug 1. The frame `\lx ___ ᎠᏆᏚᎵᎭ` gives its
   meaning, "I want ___", to the bare word.
3. Other ways that restricted text is printed with no flag:
   - `\fm! ᏅᏓ, ᎩᏟ` restricts the phrase, and neither of its words.
   - With `'` in the order and `a'ma` restricted, `a´ma`, `aʻma` and `a′ma` are printed.
   - With `ᎩᏟ ᏪᏌ` restricted, two meanings can join up as `like ᎩᏟ; ᏪᏌ too`.
   - A line that's joined to the one before and has lost its backslash is printed with it.
4. `\ls! 2` keeps a meaning out of lesson 2, but it's still printed beside an untaught word.
5. Ctrl-C during `publish` can leave a hidden `.lesson-99.html.….saving~` that holds the page. If the
   lesson's words are then restricted, a successful publishing leaves that file in the folder.
6. A `publish` that's paused while the word list changes and is published again then puts its older
   pages back, with what has been restricted since. Both runs exit with 0.
7. An empty or shortened word list removes the missing lessons' pages, and any edits, with exit 0.
8. Words can drop out with no flag. An empty `\ls` that's left from a template takes its meaning out
   of the headword's lesson. If meanings may be under a form, as in a sub-entry, a form whose only
   meaning is empty or restricted is in no glossary, though it's shown if it has none.
9. A glossary may say "See also" of a word that's in no lesson. It says "not in the word list" of a
   form that's entered, if that form's place is unclear.
10. The flag for a letter that isn't in the order quotes that letter, even from a restricted headword.

# wordkeeper

wordkeeper is a command that makes lesson glossaries for a Cherokee immersion school. The curriculum
writers keep their word list as lines that begin with backslash tags, and nothing in it marks where a
meaning ends. wordkeeper works out which lines belong together, sorts the entries in the writers' own
syllabary order, and prints a glossary for each lesson, with the words that aren't taught yet.

It never changes or guesses a spelling. It flags what's unclear, and keeps what the writers have
restricted out of the glossaries. It can also make editions, such as one with no English for pupils.

## Running it
Build it with `stet release -o out/wordkeeper`. Then give it a settings file, a word list and a
command. This prints the first lesson's glossary from [the sample word list](sample/words.txt):

    $ out/wordkeeper sample/settings.txt sample/words.txt glossary --lesson 1
    Lesson 1
    ========

    ᎠᎪᏩᏘᎭ
      Say: agowatiha
      Form: ᏥᎪᏩᏘᎭ
      • he or she sees it

    ᎩᏟ
      Say: gitli
      • dog
        ᎩᏟ ᎠᎹ ᎠᏗᏔᏍᎦ.
          The dog is drinking water.

    ᏪᏌ
      Say: wesa
      See also: ᎩᏟ
      • cat
        ᏪᏌ ᏥᎪᏩᏘᎭ.
          I see a cat.

    Not taught yet
    --------------
    ᎠᎹ (taught in lesson 2): water
    ᎠᏗᏔᏍᎦ (not in the word list)

The sample only shows the format, and no speaker has checked its Cherokee. These commands list the
words that aren't taught yet, and save each lesson's glossary as a web page for printing:

    $ out/wordkeeper sample/settings.txt sample/words.txt untaught
    Lesson 1, line 13: ᎠᎹ (taught in lesson 2)
    Lesson 1, line 13: ᎠᏗᏔᏍᎦ (not in the word list)
    $ out/wordkeeper sample/settings.txt sample/words.txt publish --out tmp/pages
    Saved 3 pages in tmp/pages.

| Command | What it does |
|-|-|
| `check` | It lists what needs the writers' attention, by line, and prints nothing if all is well. The other commands list the same flags on standard error. |
| `outline` | It prints the sorted entries, indented as they were grouped. Restricted text is hidden, unless you add `--show-restricted`. |
| `glossary` | It prints each lesson's glossary, or with `--lesson N` just one. `--edition NAME` prints an edition in place of the full glossary. |
| `untaught` | It lists the words in each lesson's examples that aren't taught yet. It takes `--lesson N` too. |
| `publish` | It saves each glossary in a folder as `lesson-N.html`, for printing, and each edition's as `NAME-lesson-N.html`. It replaces its own earlier pages, and removes those of lessons that now have nothing to show, and of editions that are no longer declared. |

wordkeeper exits with 0 if all is well, with 1 if it did its work but flagged something, and with 2
if it couldn't do its work.

### Keeping a teacher's edits
Publishing replaces its own pages, so any edits to one are lost. To keep them, copy the page to
another name, such as `my-lesson-1.html` or `lesson-1-mine.html`. Publishing never removes that copy.
If a page would replace it, or any other file that wordkeeper didn't make, publishing stops and
changes nothing. But don't copy a full glossary's page to another `lesson-N.html`, where it's taken
for that lesson's page.

## The word list
Each line is one field, in UTF-8, and its text can't hold a backslash. A `!` on a tag restricts that
field and everything beneath it.

    \lx ᎠᎹ
    \ge water
    \xv ᎠᎹ ᎠᏆᏚᎵᎭ.
    \xe I want water.
    \ls 2
    \ge! a restricted meaning
    \xv This example is restricted along with it.

A field goes under the nearest field above it that the hierarchy allows, and that hasn't been ended
by a later one. So this `\ls` belongs to "water". Put it before the meanings to cover them all.

An example after two meanings in a row could belong to either, so it's flagged and stays out of the
glossaries. Move it below its meaning, or if it belongs to the second, put an empty `\xv` below the
first. For an unclear `\ls`, give the first its own, with its lesson's number, since an empty one
means no lesson. A note or other field that a line has cut off from a restricted one is flagged and
stays out too. Check the `outline` to see what a `!` covers.

### What a restriction doesn't cover
A line that uses a restricted headword or form is flagged and left out, whichever apostrophe it's
typed with. A tone mark such as `˥` is part of its word, so `ama˥` and `ama˩` are two words. If
`ama` is restricted, each of them is held back too, until it's entered without a restriction. But
restrictions have these limits:

- Restricting all of a word's meanings doesn't restrict the word. Only a mark on its headword does,
  as in `\lx!`. Without one, another entry's example or cross-reference may print it.
- An unrestricted entry with the same spelling lifts a restriction, with no flag. It does so even if
  it has punctuation, as in `*ᏅᏓ`.
- A restricted word is only recognized in the spellings that were entered, and not if it's all
  punctuation or symbols. So enter each of its inflections as a form.
- A restricted word is missed if it has a number attached, as in `ᏅᏓ²`, or if it's typed with a
  look-alike character, such as a Latin `D` for `Ꭰ`.
- Two rare ways of typing one are missed too. If the order has an apostrophe, single quotes around
  one word of a phrase can hide the phrase, as in `‘a’ma’ da`. And a zero-width space hides a word if
  its halves are an unrestricted phrase.
- `\fm! ᏅᏓ, ᎩᏟ` restricts the phrase, and neither of its words. So give each form its own line.
- In the sample's hierarchy, a `\ph` or an `\nt` after `\fm!` isn't beneath it, and is printed. So
  give that line a `!` too.
- `outline` prints the lines that are flagged for using a restricted word.
- A refused run leaves the earlier pages as they were, even if they show what has been restricted
  since. So if `publish` exits with 2, correct the mistake and run it again before you print.
- A teacher's copy of a page is never taken back. Nor is the hidden file, with a page in it, that an
  interrupted publishing can leave in the folder.

### Words that aren't taught yet
A full glossary ends with the words in its examples that aren't taught yet, and what they mean:

    ᎠᎹ (taught in lesson 2): water
    ᏅᏓ (not in any lesson): sun; moon

A headword or a form has all of its entry's meanings, but a form that's beneath a meaning has only
that one. Even a meaning with no lesson is given, so mark one with `!` to keep it out. The editions
and `untaught` give no meanings.

## The settings
Start from [sample/settings.txt](sample/settings.txt). The tags' names are up to the writers.

    \tag lx headword
    \tag ge meaning under lx
    \tag ls lesson under lx ge
    \tag el restricted note under lx ge: From the elders
    \order Ꭰ=a Ꭱ=e Ꭲ=i

- `\tag` gives a tag's name, its role, the tags that it may be under, and after a colon its label in
  a glossary. `restricted` restricts every field that has the tag. The roles are `headword`,
  `meaning`, `example`, `translation`, `lesson`, `form` (another way that the word is written),
  `reference` and `note`. With no label given, the last three have "Form", "See also" and "Note".
  A label that uses a restricted word counts as not given, and is flagged.
- `\order` lines list the letters from first to last. A letter may be several characters, such as
  `tla`, and those that are joined by `=` sort alike.

### Editions
An edition is the full glossary with things taken away. Declare any number of them, below their tags:

    \edition pupils fm xv
    \title pupils ᏗᏕᎶᏆᏍᏗ
    \label pupils fm ᏐᎢ
    \heading pupils ᎢᏤ

- `\edition` gives a name, of a–z and 0–9, and the tags whose text it shows. It always has the full
  glossary's lessons and headwords. A field with no text to show is left out, or if some text
  beneath it is shown, is a bare bullet or a dash. The other three lines are optional.
- `\title` comes before the lesson's number, which otherwise stands alone.
- `\label` gives a tag its label in this edition. The labels in `\tag` lines aren't used.
- `\heading` goes above the words that aren't taught yet, and without it there's no list. They come
  from the examples that this edition shows, and a form is only taught if this edition shows it.

Wording that uses a restricted word counts as not given, and is flagged ahead of the other flags.

[NOTES.md](NOTES.md) has the finer rules.

## What's proved, and what's tested
A rule that's proved holds for every input on which the program finishes, since the compiler has
checked it. A rule that's only tested has held for the examples that were tried.

The proofs start from an entry's lines, once those have been read, and stop at what a glossary is to
show. It isn't proved that the program never crashes. No rule rests on a check at run time. Every
rule below also relies on these steps, which are only tested:

- The settings, the lines and their `!` marks are read correctly, and each line is given to its entry.
- A text is split into the right words, two spellings are rightly taken for the same or not, and a
  restricted word is recognized.
- Each command prints or saves the right glossaries, lays them out as text or HTML, and words its
  flags correctly.

Below, a field is *held back* if it's restricted, if its place is unclear, if it's left out for a
restricted word or a broken cross-reference, or if it's beneath such a field.

| Rule | This is proved | This is only tested |
|-|-|-|
| Grouping | A field only goes under an earlier one that the hierarchy allows. If any of those hasn't been ended by a later line, it goes under the nearest, unless that's the last of several in a row, or the field might be beneath a `!`. It only goes back to one that has been ended if there's no other choice. | A field that was cut off does go back when it can, and a `!` causes no needless flag. |
| Unclear examples | A field never goes under the last of several meanings in a row, at one depth, that could each hold it. Each field whose place is unclear is flagged. | Following the flag's advice clears it, and takes no earlier meaning out of its lessons. |
| Restrictions | A glossary has no field that's held back. A `!` covers the lines after it, for as long as each may go directly under it or under the line before. It also covers any later field, other than a lesson, for which it's the nearest line that could hold it. On a headword, it makes every line of the entry restricted, even one that's out of place. | A field that's cut off from a restricted line in any other way is held back. The outline and the flags hide restricted text. |
| Restricted words | A field that could be shown is flagged and left out if a restricted word is recognized in its text. So is a tag's label, and an edition's title, label or heading. A role's own label, such as "Note", is left out too if one is recognized in it. Nothing else is left out for that reason. | No other wording is flagged, and the flags come in the order of their lines. |
| Joined lines | If a word list is accepted, no field's text has a backslash. | A list with no mistakes is accepted whole, and nothing is made from one that's refused. |
| Empty meanings | A headword is flagged if none of its meanings has any text, on its own line or on one beneath it other than a lesson. | It's flagged only once, and no other headword gets that flag. |
| Cross-references | A cross-reference is flagged and left out if no other entry has that headword or form. The other entry needn't be in any glossary. Nothing is left out as a broken cross-reference unless it is one. | The flag says whether it leads to no entry, or only to its own. |
| Whole glossaries | A lesson's full glossary has each of its meanings that has something to print and isn't held back. It also has the fields that they're beneath, and the details of all those, such as examples and notes. It has nothing else. A field with a meaning beneath it isn't a detail, even if that meaning is empty or restricted. | A lesson's number is read correctly. An entry's fields come in the right order, at the right depth, and only once. |
| Spellings | Each field in a glossary has its exact text. | That text is printed and published unchanged. |
| Order | The entries are sorted by their headwords, a glossary keeps that order, and the lessons rise. | The order is the one that the writers' letters give, and entries that tie stay as they were typed. |
| Words that aren't taught yet | Each listed word is from an example that the glossary shows. A word of those examples is only left off the list if it's a number or has been taught. It's taught if this glossary or an earlier one shows it as a headword or a form, or shows the phrase that it stands in. | A taught word isn't listed, each word has the right remark, and a number is told from a word. |
| An untaught word's meanings | The word has the exact text of each meaning that was entered for it, once, and nothing else. A form beneath a meaning has only the nearest, and a phrase gives none to its words. Nothing that's empty or held back counts. Giving the meanings changes nothing else in the glossary or its list. | The meanings come in the order of their lines, and the editions and `untaught` give none. |
| Editions | An edition has the full glossary's lessons and entries, in the same order. Of their text, it has all that's a headword or has a listed tag, and no other. Its only labels are its own. | It keeps the right bare bullets and dashes, and an entry's fields stay in order. It has the writers' title and heading, and the layout adds no words. |
| An edition's untaught words | With no heading, none is listed. With one, the rule for words that aren't taught yet holds of what this edition shows, and no word is listed twice. | A taught word isn't listed, and the others are in order and have no remarks. |
| Files | Only publishing changes files. Before it replaces or removes one, it checks that the file is one of its own pages. | That check tells its own pages from a teacher's copy, and pages that are out of date are taken back. |

The glossaries, editions, untaught words, their meanings and the flags are compared with a model, on
generated settings and word lists that have every kind of field and of mistake in placing one.
Each page is read back and compared with the printed glossary, whose indentation is compared with the
grouping, though no test draws it in a browser. Restricted words are tried with each of the four
apostrophes in the entry, in the line that uses it and in the order, and with tone marks in and
around them. Sorting is compared with a model in shuffled orders.
Publishing is tested with two runs at once, with crashes and disk failures, and on pages that were
saved with other line endings or a byte-order mark. Each command is run on 50,000 entries, which
takes it one or two seconds, even with two editions.

## Changing it
`stet test` runs the tests, and `stet prove` checks the proofs. src/main.stet reads the two files,
src/dictionary.stet checks them, and src/handouts.stet puts together what each lesson is given. A
module's tests are beside it, and those that run whole commands are in src/main.tests and
src/commands/. The scripts in test/ try the built program, with `stet test --scripts`.

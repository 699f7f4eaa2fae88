# wordkeeper

Makes lesson glossaries for a Cherokee immersion school from a word list of backslash-tagged lines.
It recovers the meanings and examples from a declared hierarchy of tags, checks cross-references,
sorts by the writers' own syllabary order, and lists the example words that aren't taught yet.
It also makes editions of the glossaries, such as one with no English for the pupils.

## Running it
Build it with `stet release -o out/wordkeeper`. Then give it the settings, the word list and a command:

    out/wordkeeper sample/settings.txt sample/words.txt check
    out/wordkeeper sample/settings.txt sample/words.txt outline
    out/wordkeeper sample/settings.txt sample/words.txt glossary --lesson 1
    out/wordkeeper sample/settings.txt sample/words.txt untaught
    out/wordkeeper sample/settings.txt sample/words.txt publish --out tmp/pages

| Command | What it does |
|-|-|
| `check` | Lists what needs the writers' attention, by line. The other commands list it on standard error. |
| `outline` | Prints the sorted entries, indented as they were grouped. Restricted text is hidden, unless you add `--show-restricted`. |
| `glossary` | Prints each lesson's glossary, or with `--lesson N` just one. `--edition NAME` prints an edition in place of the full glossary. |
| `untaught` | Lists the words in each lesson's examples that aren't taught yet. It takes `--lesson N` too. |
| `publish` | Saves each glossary in a folder as `lesson-N.html`, for printing, and each edition's as `NAME-lesson-N.html`. It replaces its own earlier pages, and removes those of lessons that now have nothing to show, and of editions that are no longer declared. |

It exits with 0 if all is well, with 1 if it did its work but flagged something, and with 2 if it
couldn't do its work. The sample only shows the format, and no speaker has checked its Cherokee.

## The word list
Each line is one field, in UTF-8, and its text can't hold a backslash. A `!` on a tag restricts that
field and everything beneath it.

    \lx ᎠᎹ
    \ge water
    \xv ᎠᎹ ᎠᏆᏚᎵᎭ.
    \xe I want water.
    \ls 2
    \ge! a restricted meaning
    \xv This example is restricted along with it.

A field goes under the nearest field above it that the hierarchy allows, and that hasn't been ended
by a later one. So this `\ls` belongs to "water". Put it before the meanings to cover them all.

An example after two meanings in a row could belong to either, so it's flagged and stays out of the
glossaries. Move it below its meaning, or if it belongs to the second, put an empty `\xv` below the
first. A note or other field that a line has cut off from a restricted one is flagged and stays out
too. Check the `outline` to see what a `!` covers.

### What a restriction doesn't cover
A line that uses a restricted headword or form is flagged and left out, whichever apostrophe it's
typed with. But there are three limits:

- A restricted word is only recognized in the spellings that were entered, and not if it's all
  punctuation or symbols. So enter each of its inflections as a form.
- Restricting all of a word's meanings doesn't restrict the word. Only a mark on its headword does,
  as in `\lx!`. Without one, another entry's example or cross-reference may print it.
- A refused run leaves the earlier pages as they were, even if they show what has been restricted
  since. So if `publish` exits with 2, correct the mistake and run it again before you print.

### Words that aren't taught yet
A full glossary ends with the words in its examples that aren't taught yet, and what they mean:

    ᎠᎹ (taught in lesson 2): water
    ᏅᏓ (not in any lesson): sun; moon

A headword or a form has all of its entry's meanings, but a form that's beneath a meaning has only
that one. Even a meaning with no lesson is given, so mark one with `!` to keep it out. The editions
and `untaught` give no meanings.

## The settings
Start from [sample/settings.txt](sample/settings.txt). The tags' names are up to the writers.

    \tag lx headword
    \tag ge meaning under lx
    \tag ls lesson under lx ge
    \tag el restricted note under lx ge: From the elders
    \order Ꭰ=a Ꭱ=e Ꭲ=i

- `\tag` gives a tag's name, its role, the tags that it may be under, and after a colon its label in
  a glossary. `restricted` restricts every field that has the tag. The roles are `headword`,
  `meaning`, `example`, `translation`, `lesson`, `form` (another way that the word is written),
  `reference` and `note`.
- `\order` lines list the letters from first to last. A letter may be several characters, such as
  `tla`, and those that are joined by `=` sort alike.

### Editions
An edition is the full glossary with things taken away. Declare any number of them, below their tags:

    \edition pupils fm xv
    \title pupils ᏗᏕᎶᏆᏍᏗ
    \label pupils fm ᏐᎢ
    \heading pupils ᎢᏤ

- `\edition` gives a name, of a–z and 0–9, and the tags whose text it shows. It always has the full
  glossary's lessons and headwords. A field with no text to show is left out, or if some text
  beneath it is shown, is a bare bullet or a dash. The other three lines are optional.
- `\title` comes before the lesson's number, which otherwise stands alone.
- `\label` gives a tag its label in this edition. The labels in `\tag` lines aren't used.
- `\heading` goes above the words that aren't taught yet, and without it there's no list. They come
  from the examples that this edition shows, and a form is only taught if this edition shows it.

Wording that uses a restricted word counts as not given, and is flagged ahead of the other flags.

To keep your edits to a page, copy it to another name, such as `my-lesson-1.html`. Publishing never
removes that copy, and changes nothing if an edition's page would replace it. But a full glossary's
page mustn't be copied to another `lesson-N.html`, where it's taken for that lesson's page.

[NOTES.md](NOTES.md) has the finer rules.

## What's proved, and what's tested
The proofs hold for every input on which the program finishes. They start from the lines of each
entry, and stop at the rows, the list of words and their meanings that make up a glossary. Reading
the settings, the lines and their marks, giving each line to its entry, handing each step's answer
to the next, and laying out text or HTML are only tested. So is how a text is split into words and
how two spellings are compared, which the proofs about words and cross-references take as given.

| Rule | Proved | Only tested |
|-|-|-|
| Grouping | A field is only grouped under an earlier one that the hierarchy allows. If any such field is open, it's the nearest, marked or not, unless that one ends a list or there's a doubt about a mark. A field only goes back to one that has been ended if there's no other choice. | That a field which was cut off does go back when it can. That a mark raises no needless doubt. |
| Restrictions | No row is a field that's marked, unclear or left out by the review, or is beneath one that is. A mark covers the lines after it, as far as each may go directly under it or under the line before. Apart from a lesson, a field isn't shown if the nearest line above that could hold it is marked, whatever comes in between. A field that could be shown is left out if a restricted word is found in it. | Holding back a field that's cut off from a line which is only beneath a mark, or from several of which an earlier one is marked. Finding the restricted words, whichever apostrophe they're typed with. Hiding restricted text in an outline. |
| Joined lines | If a word list is accepted, no field's text has a backslash. | That one with no mistakes is accepted whole. What a refusal says, and that nothing is made. |
| Spellings | A row has its field's exact text. | That it's printed and published unchanged. |
| Unclear examples | A field is never grouped under the last of several meanings in a row that could each hold it. Each field that isn't grouped has a flag on its line. | What the flag says. |
| Empty meanings | If none of an entry's meanings has any text, on its own line or on one beneath it other than a lesson, there's a flag on the headword's line. | What the flag says, that it's given once, and that no other entry gets it. |
| Whole glossaries | Each lesson has a full glossary with every one of its meanings that may be shown and has something to print. With them come the fields that they're inside and the details of those, and nothing else. | Reading a lesson's number. The order and indentation of an entry's rows, and that none is repeated. |
| Order | The entries are sorted by their headwords' sort keys, a glossary keeps that order, and the lessons rise. | Making those keys from the writers' letters, and the order of ties. |
| Not taught yet | Each listed word is from an example that the glossary shows. Any other word of those examples, apart from a number, is a headword or a form that this glossary or an earlier one shows, or stands in a phrase that is. | That a taught word isn't listed, what's said of each word, and telling a number from a word. |
| An untaught word's meanings | It has the exact text of each meaning that isn't empty and was entered for a headword or a form that's just that word, once, and nothing else. A form beneath a meaning has only the nearest. No meaning, headword or form counts if it's marked, unclear or left out by the review, or is beneath a field that is. Giving them changes nothing else in the glossary or its list. | Their order, the colon and the semicolons, and that the editions and `untaught` have none. |
| Editions | An edition has the full glossary's lessons and entries, in the same order. Each row is one of the full glossary's, and is blank or has the same text. It only has text if it's a headword or its tag is listed, and no such text is missing. A row's only label is the edition's for its tag. | Which blank rows are kept, and the order of an entry's rows. The title and the heading, and that the layout adds no words. |
| An edition's untaught words | With no heading there are none. With one, the rule for "Not taught yet" holds of what this edition shows, and no word is listed twice. | That a taught word isn't listed, their order, and that they have no remarks. |
| An edition's wording | Wording is dropped if a restricted word is found in it, and has a flag on its line. The rest is kept. | Finding the restricted words. What the flags say, their order, and that no other wording gets one. |
| Cross-references | One that leads nowhere, or only to its own entry, is flagged and left out. The review leaves out no other line, except for using a restricted word, and flags each one that it does. | What the flag says. |
| Files | Only publishing changes files. It replaces or removes one only after its check for wordkeeper's own pages has passed for that name. | That check, which is what keeps a teacher's copy, and that pages which are out of date are taken back. |

No rule rests on a check at run time. It isn't proved that the program never crashes.

The glossaries, editions, untaught words, their meanings and the flags are compared with a model, on
generated settings and word lists that have every kind of field and of mistake in placing one.
Each page is read back and compared with the printed glossary, whose indentation is compared with the
grouping, though no test draws it in a browser. Restricted words are tried with each of the four
apostrophes in the entry, in the line that uses it and in the order. Sorting is compared with a model
in shuffled orders.
Publishing is tested with two runs at once, and with crashes and disk failures. Each command is run
on 50,000 entries, which takes it one or two seconds, even with two editions.

# wordkeeper

Makes lesson glossaries for a Cherokee immersion school from a word list of backslash-tagged lines.
It recovers the meanings and examples from a declared hierarchy of tags, checks cross-references,
sorts by the writers' own syllabary order, and lists the example words that aren't taught yet.

## Running it
Build it with `stet release -o out/wordkeeper`. Then give it the settings, the word list and a command:

    out/wordkeeper sample/settings.txt sample/words.txt check
    out/wordkeeper sample/settings.txt sample/words.txt outline
    out/wordkeeper sample/settings.txt sample/words.txt glossary --lesson 1
    out/wordkeeper sample/settings.txt sample/words.txt untaught
    out/wordkeeper sample/settings.txt sample/words.txt publish --out tmp/pages

| Command | What it does |
|-|-|
| `check` | Lists what needs the writers' attention, by line. The other commands list it on standard error. |
| `outline` | Prints the sorted entries, indented as they were grouped. Restricted text is hidden, unless you add `--show-restricted`. |
| `glossary` | Prints each lesson's glossary, or with `--lesson N` just one. |
| `untaught` | Lists the words in each lesson's examples that aren't taught yet. It takes `--lesson N` too. |
| `publish` | Saves each glossary in a folder as `lesson-N.html`, for printing. It replaces its own earlier pages, and removes those of lessons that now have nothing to show. |

It exits with 0 if all is well, with 1 if it did its work but flagged something, and with 2 if it
couldn't do its work. The sample only shows the format, and no speaker has checked its Cherokee.

## The word list
Each line is one field, in UTF-8. A `!` on a tag restricts that field and everything beneath it.

    \lx ᎠᎹ
    \ge water
    \xv ᎠᎹ ᎠᏆᏚᎵᎭ.
    \xe I want water.
    \ls 2
    \ge! a restricted meaning
    \xv This example is restricted along with it.

A field goes under the nearest field above it that the hierarchy allows, and that hasn't been ended
by a later one. So this `\ls` belongs to "water". Put it before the meanings to cover them all.

An example after two meanings in a row could belong to either, so it's flagged and stays out of the
glossaries. Move it below its meaning, or if it belongs to the second, put an empty `\xv` below the
first. Check the `outline` to see what a `!` covers.

## The settings
Start from [sample/settings.txt](sample/settings.txt). The tags' names are up to the writers.

    \tag lx headword
    \tag ge meaning under lx
    \tag ls lesson under lx ge
    \tag el restricted note under lx ge: From the elders
    \order Ꭰ=a Ꭱ=e Ꭲ=i

- `\tag` gives a tag's name, its role, the tags that it may be under, and after a colon its label in
  a glossary. `restricted` restricts every field that has the tag. The roles are `headword`,
  `meaning`, `example`, `translation`, `lesson`, `form` (another way that the word is written),
  `reference` and `note`.
- `\order` lines list the letters from first to last. A letter may be several characters, such as
  `tla`, and those that are joined by `=` sort alike.

[NOTES.md](NOTES.md) has the finer rules, and the open questions.

## What's proved, and what's tested
Proved, for every input:
- Each row that's chosen for a glossary has the exact text of a field, and that field isn't marked as
  restricted, isn't of unclear place, and isn't beneath one that is. Reading the lines and their
  marks from the file, and laying the rows out as text or HTML, are only tested.
- A field is only grouped under an earlier one that the hierarchy allows, and never under the last
  of several meanings in a row. Every field whose place was found to be unclear gets a flag. That the
  nearest parent is chosen, and that the other unclear cases are found, is only tested.
- Sorting puts the sort keys in rising order, and loses none. Making those keys from the writers'
  letters, and keeping that order in a glossary, are only tested.
- Only publishing changes files. It replaces or removes one only after its check for wordkeeper's
  own pages has passed for that name. The check itself is only tested.

Only tested: that a glossary has all of its lesson's meanings, the list of untaught words, and
leaving out a field that uses a restricted word, all against a model on generated word lists. The
cross-references and the other flags are tested by examples. Publishing is tested with two runs at
once, and with crashes and disk failures. Each command is run on 50,000 entries, which takes it
one or two seconds.

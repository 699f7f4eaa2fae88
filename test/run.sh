#!/bin/sh
# Tries the built program, $PROGRAM, on the sample. It runs in an empty folder.
set -eu

cp "$(dirname "$0")"/../sample/*.txt .
cp words.txt words.before

"$PROGRAM" --help | grep -q usage
for command in check outline glossary untaught 'publish --out pages'; do
  "$PROGRAM" settings.txt words.txt $command >> printed
done

grep -qF 'line 13: ᎠᎹ (taught in lesson 2)' printed
grep -qxF 'ᎠᎹ (taught in lesson 2): water' printed
grep -qF '(taught in lesson 2): water</li>' pages/lesson-1.html
grep -qF 'I want water.' pages/lesson-2.html
cmp words.txt words.before

# Each of the sample's restricted texts has this word in it.
if grep 'stand-in' printed pages/*; then exit 1; fi

# Even a word list that has a page's name isn't replaced.
cp words.txt pages/lesson-1.html
code=0
"$PROGRAM" settings.txt pages/lesson-1.html publish --out pages 2> error || code=$?
[ "$code" = 2 ]
grep -qF "wordkeeper didn't make it" error
cmp words.txt pages/lesson-1.html

# A link or a pipe with a name like that of an edition's page is left alone, and isn't replaced.
printf '%s\n' '\edition pupils xv' >> settings.txt
"$PROGRAM" settings.txt words.txt publish --out editions
ln -s pupils-lesson-1.html editions/link-lesson-1.html
mkfifo editions/pipe-lesson-1.html
"$PROGRAM" settings.txt words.txt publish --out editions
printf '%s\n' '\edition link' >> settings.txt
code=0
"$PROGRAM" settings.txt words.txt publish --out editions 2> error || code=$?
[ "$code" = 2 ]
grep -qF "link-lesson-1.html would be replaced" error
[ -L editions/link-lesson-1.html ]
[ -p editions/pipe-lesson-1.html ]

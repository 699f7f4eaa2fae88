#!/bin/sh
# Tries the built program, $PROGRAM, on the sample. It runs in an empty folder.
set -eu

cp "$(dirname "$0")"/../sample/*.txt .
"$PROGRAM" settings.txt words.txt check
"$PROGRAM" settings.txt words.txt outline | grep -qF '\ge water'
"$PROGRAM" --help | grep -q usage

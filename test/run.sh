#!/bin/sh
# Tries the built program, $PROGRAM. It runs in an empty folder.
set -eu

printf '%s\n' '\lx ᎠᎹ' '\ge water' > words.txt
"$PROGRAM" check words.txt
"$PROGRAM" --help | grep -q usage

#!/usr/bin/env python3
"""Runs each command of the built program, $PROGRAM, on a word list far larger than a school's."""
import os
import pathlib
import random
import re
import subprocess

ENTRIES, LESSONS = 50_000, 200
settings = pathlib.Path(__file__).resolve().parent.parent / "sample" / "settings.txt"
letters = [
    letter
    for line in settings.read_text(encoding="utf-8").splitlines()
    if line.startswith("\\order")
    for letter in line.split()[1:]
]


def word(number):
    """Words sort as their numbers do."""
    return "".join(letters[number // len(letters) ** place % len(letters)] for place in (2, 1, 0))


def run(*arguments):
    command = [os.environ["PROGRAM"], settings, "words.txt", *arguments]
    return subprocess.run(command, check=True, stdout=subprocess.PIPE, encoding="utf-8").stdout


def lesson(number):
    return number % LESSONS + 1


def used_by(number):
    return number * 7919 % ENTRIES


numbers = list(range(ENTRIES))
random.Random(1).shuffle(numbers)
with open("words.txt", "w", encoding="utf-8") as words:
    for n in numbers:
        words.write(
            f"\\lx {word(n)}\n\\ls {lesson(n)}\n\\cf {word((n + 1) % ENTRIES)}\n"
            f"\\ge meaning {n}\n\\xv {word(n)} {word(used_by(n))}.\n\\xe translation {n}\n"
            f"\\ge! secret\n\\fm {word(ENTRIES + n)}\n\\xv secret\n\\xe secret\n\n"
        )

assert run("check") == ""
assert run("outline").count("[restricted]") == 4 * ENTRIES

glossaries = run("glossary")
meanings = [int(line.split()[-1]) for line in glossaries.splitlines() if "•" in line]
assert meanings == sorted(numbers, key=lambda n: (lesson(n), n))
assert "secret" not in glossaries

assert len(run("untaught").splitlines()) == sum(lesson(used_by(n)) > lesson(n) for n in numbers)

# Each untaught word has its one meaning that isn't restricted.
assert [line for line in glossaries.splitlines() if "(" in line] == [
    f"{word(used)} (taught in lesson {lesson(used)}): meaning {used}"
    for now, used in sorted((lesson(n), used_by(n)) for n in numbers)
    if lesson(used) > now
]

assert run("publish", "--out", "pages") == f"Saved {LESSONS} pages in pages.\n"
pages = "".join(page.read_text(encoding="utf-8") for page in pathlib.Path("pages").iterdir())
assert pages.count("<article>") == ENTRIES and "secret" not in pages

# Each lesson's page has the words of its printed glossary, in the same order.
for number, printed in enumerate(glossaries.split("Lesson ")[1:], start=1):
    page = pathlib.Path(f"pages/lesson-{number}.html").read_text(encoding="utf-8")
    shown = re.sub("<[^>]*>", " ", page.split("</style>")[1])
    assert shown.split() == ["Lesson", *re.sub("[•=-]", "", printed).split()]

assert glossaries.count("See also: ") == ENTRIES

# The pupils' edition has every headword and example, and no English.
editions = "\\edition pupils fm xv\n\\title pupils ᏗᏕᎶᏆᏍᏗ\n\\heading pupils ᎢᏤ\n\\edition home ge\n"
declared = settings.read_text(encoding="utf-8") + editions
settings = pathlib.Path("settings.txt")
settings.write_text(declared, encoding="utf-8")

by_lesson = {number: [] for number in range(1, LESSONS + 1)}
for n in range(ENTRIES):
    by_lesson[lesson(n)].append(n)


def for_pupils(number):
    title = f"ᏗᏕᎶᏆᏍᏗ {number}"
    articles = [f"\n{word(n)}\n  •\n    {word(n)} {word(used_by(n))}.\n" for n in by_lesson[number]]
    untaught = sorted({used_by(n) for n in by_lesson[number] if lesson(used_by(n)) > number})
    ending = "\nᎢᏤ\n--\n" + "".join(f"{word(n)}\n" for n in untaught) if untaught else ""
    return f"{title}\n{'=' * len(title)}\n{''.join(articles)}{ending}"


assert run("glossary", "--edition", "pupils") == "\n".join(map(for_pupils, by_lesson))

assert run("publish", "--out", "pages") == f"Saved {3 * LESSONS} pages in pages.\n"
for number in by_lesson:
    page = pathlib.Path(f"pages/pupils-lesson-{number}.html").read_text(encoding="utf-8")
    shown = re.sub("<[^>]*>", " ", page.split("</style>")[1])
    assert shown.split() == re.sub("[•=-]", "", for_pupils(number)).split()

# Every lesson uses one word that has very many entries, and their meanings often repeat.
with open("words.txt", "w", encoding="utf-8") as words:
    words.write(f"\\lx {word(0)}\n\\ls {','.join(map(str, by_lesson))}\n\\ge a\n\\xv {word(1)}\n")
    for n in numbers:
        words.write(f"\\lx {word(n + 2)}\n\\fm {word(1)}\n\\ge meaning {n % 1000}\n")

distinct = "; ".join(dict.fromkeys(f"meaning {n % 1000}" for n in numbers))
assert run("glossary").count(f"\n{word(1)} (not in any lesson): {distinct}\n") == LESSONS

# Each syllable has a tone mark, and only the marks tell a restricted word from an unrestricted one.
settings.write_text(declared + "\\order ˥ ˩ `\n", encoding="utf-8")
with open("words.txt", "w", encoding="utf-8") as words:
    for n in numbers:
        high, low = ("".join(letter + mark for letter in word(n)) for mark in "˥˩")
        words.write(f"\\lx! {high}\n\\ge secret\n\\lx {low}\n\\ls {lesson(n)}\n\\ge a\n\\xv {low}.\n")

    # Very many marks in a row aren't tried one by one as the start of a word.
    words.write(f"\\xv {'`' * 200_000}\n")

glossaries = run("glossary")
assert glossaries.count("˩.\n") == ENTRIES and "˥" not in glossaries

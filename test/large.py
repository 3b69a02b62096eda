#!/usr/bin/env python3
"""Runs $PROGRAM on a large family, reads back the trees that it drew, and checks the rules on them."""

import os
import pathlib
import random
import re
import subprocess
import sys

sys.dont_write_bytecode = True
sys.path.insert(0, str(pathlib.Path(__file__).resolve().parent.parent / "legacy"))
import slang_tree

LINE = re.compile(r"([│├└─ ]*)([a-z]+) +\d{4}(?: to \d{4})? +(\d+)( +fresh coinage)?")


def invent_family(count):
    """Maps each of `count` spellings to its earliest and latest years."""
    rng = random.Random(1)
    years = {"please": (1990, 1995)}
    while len(years) < count:
        word = rng.choice(list(years))
        at = rng.randrange(len(word))
        variant = word[:at] + rng.choice([word[at] * 2, "", rng.choice("aeiozsx")]) + word[at + 1 :]
        start = rng.randrange(1990, 2010)
        if variant:
            years.setdefault(variant, (start, start + rng.randrange(20)))
    return years


def check_tree(drawing, years):
    """Returns the tree's cost."""
    heading, *lines = drawing.splitlines()
    words, path, total = [], [], 0
    for line in lines:
        branch, word, price, coinage = LINE.match(line).groups()
        path[len(branch) // 3 :] = [word]
        assert bool(coinage) == (branch == ""), line
        if coinage:
            assert int(price) == slang_tree.coinage_cost(word), line
        else:
            assert int(price) == slang_tree.change_cost(path[-2], word), line
            assert years[path[-2]][0] <= years[word][1], line
        words.append(word)
        total += int(price)
    assert sorted(words) == sorted(years)
    assert int(re.search(r"costs (\d+)", heading)[1]) == total, heading
    return total


def main():
    years = invent_family(300)
    rows = "".join(f"{word},{start},{end}\n" for word, (start, end) in years.items())
    output = subprocess.check_output(
        [os.environ["PROGRAM"]], input="spelling,earliest,latest\n" + rows, encoding="utf-8"
    )
    old, new, *_ = output.split("\n\n")
    assert check_tree(new, years) < check_tree(old, years)


main()

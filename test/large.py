#!/usr/bin/env python3
"""Runs $PROGRAM on a large family, reads back the trees that it drew, and checks the rules on them."""

import os
import pathlib
import random
import re
import subprocess
import sys

sys.dont_write_bytecode = True
sys.path.insert(0, str(pathlib.Path(__file__).resolve().parent.parent / "legacy"))
import slang_tree

LINE = re.compile(r"([│├└─ ]*)([a-z]+) +\d{4}(?: to \d{4})? +(\d+)( +fresh coinage)?( +\(attested\))?")


def invent_family(count):
    """Maps each of `count` spellings to its earliest and latest years."""
    rng = random.Random(1)
    years = {"please": (1990, 1995)}
    while len(years) < count:
        word = rng.choice(list(years))
        at = rng.randrange(len(word))
        variant = word[:at] + rng.choice([word[at] * 2, "", rng.choice("aeiozsx")]) + word[at + 1 :]
        start = rng.randrange(1990, 2010)
        if variant:
            years.setdefault(variant, (start, start + rng.randrange(20)))
    return years


def invent_evidence(years):
    """Maps some spellings to their attested origins, and each to the origins that are ruled out.

    A coinage is "". Each spelling but the first can still come from one before it in date order.
    """
    rng = random.Random(2)
    by_date = sorted(years, key=years.get)
    attested, ruled_out = {}, {}
    for position, word in enumerate(by_date):
        kept = rng.choice(by_date[:position] or [""])
        possible = [other for other in years if other != word and years[other][0] <= years[word][1]]
        if rng.random() < 0.2:
            attested[word] = {kept, rng.choice(possible)}
        ruled_out[word] = {"", *rng.sample(by_date, len(years) // 3)} - {kept, word}
    return attested, ruled_out


def write_evidence(attested, ruled_out):
    rows = ["spelling,finding,parent\n"]
    for prefix, origins in [("", attested), ("not ", ruled_out)]:
        for word, parents in origins.items():
            for parent in sorted(parents):
                rows.append(f"{word},{prefix}{'from' if parent else 'coined'},{parent}\n")
    pathlib.Path("evidence.csv").write_text("".join(rows))


def check_tree(drawing, years, attested={}, ruled_out={}):
    """Returns the tree's cost."""
    heading, *lines = drawing.splitlines()
    words, path, total = [], [], 0
    for line in lines:
        branch, word, price, coinage, mark = LINE.match(line).groups()
        path[len(branch) // 3 :] = [word]
        assert bool(coinage) == (branch == ""), line
        if coinage:
            assert int(price) == slang_tree.coinage_cost(word), line
        else:
            assert int(price) == slang_tree.change_cost(path[-2], word), line
            assert years[path[-2]][0] <= years[word][1], line
        origin = "" if coinage else path[-2]
        assert origin in attested.get(word, [origin]), line
        assert origin not in ruled_out.get(word, []), line
        assert bool(mark) == (word in attested), line
        words.append(word)
        total += int(price)
    assert sorted(words) == sorted(years)
    assert int(re.search(r"costs (\d+)", heading)[1]) == total, heading
    return total


def run(years, *options):
    rows = "".join(f"{word},{start},{end}\n" for word, (start, end) in years.items())
    return subprocess.check_output(
        [os.environ["PROGRAM"], *options], input="spelling,earliest,latest\n" + rows, encoding="utf-8"
    )


def main():
    years = invent_family(300)
    output = run(years)
    old, new, *_ = output.split("\n\n")
    assert check_tree(new, years) < check_tree(old, years)

    evidence = invent_evidence(years)
    write_evidence(*evidence)
    longer = run(years, "--evidence", "evidence.csv")
    assert longer.startswith(output + "\nEvidence tree: ")
    revised, *_ = longer[len(output) + 1 :].split("\n\n")
    assert check_tree(revised, years, *evidence) > check_tree(new, years)

    staying = {word: (start, end) for word, (start, end) in years.items() if start <= 2000}
    trimmed = run(staying)
    dated = run(years, "--as-of", "2000", "--evidence", "evidence.csv")
    assert dated.startswith(trimmed + "\nEvidence tree: ")
    revised, *_ = dated[len(trimmed) + 1 :].split("\n\n")
    check_tree(revised, staying, *evidence)


main()

#!/usr/bin/env python3
"""Runs a copy of $PROGRAM on old modules that misbehave, which a fake of the port can't imitate."""

import os
import pathlib
import shutil
import subprocess

WORDS = "spelling,earliest,latest\nsooo,2000,2004\nso,2002,2006\n"
MODULE = """
from collections import defaultdict
from decimal import Decimal
from fractions import Fraction
import sys

def throw(error): raise error
{on_import}

def coinage_cost(word): return {coinage}
def change_cost(parent, child): return {change}
def attach(entries): return {attach}
"""

shutil.copy(os.environ["PROGRAM"], "main")
shutil.copytree(os.environ["PROGRAM"] + ".foreign", "main.foreign", symlinks=True)
[module] = pathlib.Path("main.foreign").glob("*/project/slang_tree.py")
shutil.rmtree(module.parent / "__pycache__", ignore_errors=True)


def run(coinage="9", change="2", attach="{'sooo': None, 'so': 'sooo'}", on_import=""):
    source = MODULE.format(coinage=coinage, change=change, attach=attach, on_import=on_import)
    module.write_text(source)
    done = subprocess.run(["./main"], input=WORDS, capture_output=True, encoding="utf-8")
    return done.returncode, done.stdout, done.stderr


def expect_refusal(outcome, reason):
    assert outcome == (4, "", f"slang-trees: the old module failed: {reason}\n"), outcome


def expect_old_cost(outcome, cost):
    code, output, errors = outcome
    assert (code, errors) == (0, ""), outcome
    assert output.startswith(f"Old tree, attached in date order: costs {cost}\n"), outcome


def test_a_whole_price_is_accepted_whatever_its_type():
    for price in ["2", "2.0", "Fraction(4, 2)", "Decimal('2.00')"]:
        expect_old_cost(run(change=price), 11)
        expect_old_cost(run(coinage=price), 4)
    expect_old_cost(run(coinage="0", change="0"), 0)
    expect_old_cost(run(coinage="2**32 - 1", change="2**32 - 1"), 2**33 - 2)


def test_any_other_price_is_refused():
    rule = "which isn't a whole number from 0 to 4294967295"
    for price, shown in [
        ("2.5", "2.5"),
        ("-1", "-1"),
        ("2**32", "4294967296"),
        ("float('inf')", "inf"),
        ("float('nan')", "nan"),
        ("None", "None"),
        ("Decimal('NaN')", "Decimal('NaN')"),
        ("'2'", "'2'"),
    ]:
        expect_refusal(run(change=price), f'ValueError: "sooo" from "so" costs {shown}, {rule}')
        expect_refusal(run(coinage=price), f'ValueError: coining "sooo" costs {shown}, {rule}')


def test_an_exception_is_reported():
    expect_refusal(run(change="1 / 0"), "ZeroDivisionError: division by zero")
    expect_refusal(run(change="throw(BaseException)"), "RuntimeError: it raised BaseException()")
    expect_refusal(run(on_import="import lost"), "ModuleNotFoundError: No module named 'lost'")


def test_giving_up_by_exiting_is_reported():
    expect_refusal(run(change="sys.exit('no')"), "RuntimeError: it called sys.exit('no')")
    expect_refusal(run(coinage="sys.exit(0)"), "RuntimeError: it called sys.exit(0)")
    expect_refusal(run(attach="sys.exit()"), "RuntimeError: it called sys.exit(None)")
    expect_refusal(run(on_import="sys.exit(0)"), "RuntimeError: it called sys.exit(0)")


def test_any_exception_at_any_point_is_reported():
    for kind, reason in [
        ("Exception", "Exception: no"),
        ("MemoryError", "MemoryError: no"),
        ("SystemExit", "RuntimeError: it called sys.exit('no')"),
        ("BaseException", "RuntimeError: it raised BaseException('no')"),
        ("KeyboardInterrupt", "RuntimeError: it raised KeyboardInterrupt('no')"),
        ("GeneratorExit", "RuntimeError: it raised GeneratorExit('no')"),
    ]:
        failure = f"throw({kind}('no'))"
        for point in ["on_import", "coinage", "change", "attach"]:
            expect_refusal(run(**{point: failure}), reason)
        # The old module's code may also run while its answer is read.
        expect_refusal(run(attach=f"defaultdict(lambda: {failure})"), reason)


def test_a_tree_of_other_words_is_refused():
    expect_refusal(run(attach="{'sooo': None}"), "KeyError: 'so'")
    expect_refusal(run(attach="{'sooo': None, 'so': 'zo'}"), "KeyError: 'zo'")


def test_settings_are_seen_only_as_the_readme_says():
    for folder in [pathlib.Path("."), module.parent]:
        (folder / "prices.ini").write_text("[prices]\ncoinage = 20\n")
    os.environ["SLANG_COINAGE"] = "20"
    reading = "import configparser, os, pathlib; settings = configparser.ConfigParser(); settings.read({})"
    relative = reading.format("'prices.ini'")
    beside = reading.format("pathlib.Path(__file__).with_name('prices.ini')")
    from_file = "settings.getint('prices', 'coinage', fallback=9)"
    expect_old_cost(run(from_file, on_import=relative), 11)
    expect_old_cost(run(from_file, on_import=beside), 22)
    expect_old_cost(run("int(os.environ.get('SLANG_COINAGE', 9))", on_import="import os"), 11)


for name, test in list(globals().items()):
    if name.startswith("test_"):
        test()

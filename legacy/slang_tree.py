"""Prices changes of spelling, and attaches each word to its nearest predecessor.

This stands in for the researcher's old module, which didn't come with the spec. To replace it,
see "Putting in the real module" in README.md.
"""

VOWELS = set("aeiouy")
LOOKALIKES = {
    pair
    for a, b in ["sz", "ck", "kq", "fv", "iy", "ou", "dt", "a4", "e3", "i1", "l1", "o0", "s5", "t7"]
    for pair in [(a, b), (b, a)]
}

STRETCH_VOWEL = 1  # so -> soo
STRETCH_OTHER = 2  # yas -> yass
ADD_LETTER = 4  # lol -> lolz
DROP_VOWEL = 2  # please -> pleas
DROP_OTHER = 3  # what -> wat
CHANGE_CASE = 1  # lol -> Lol
USE_LOOKALIKE = 2  # pls -> plz
CHANGE_VOWEL = 3  # yes -> yas
CHANGE_OTHER = 5  # yeah -> yeap
COINAGE = 4  # plus one for each letter


def coinage_cost(word):
    """The price of inventing a word from nothing."""
    return COINAGE + len(word)


def _add_cost(previous, letter):
    if letter.lower() != previous.lower():
        return ADD_LETTER
    return STRETCH_VOWEL if letter.lower() in VOWELS else STRETCH_OTHER


def _drop_cost(letter):
    return DROP_VOWEL if letter.lower() in VOWELS else DROP_OTHER


def _replace_cost(old, new):
    if old == new:
        return 0
    old, new = old.lower(), new.lower()
    if old == new:
        return CHANGE_CASE
    if (old, new) in LOOKALIKES:
        return USE_LOOKALIKE
    return CHANGE_VOWEL if old in VOWELS and new in VOWELS else CHANGE_OTHER


def change_cost(parent, child):
    """The price of the cheapest edits that turn parent into child."""
    adds = [_add_cost(previous, letter) for previous, letter in zip(["", *child], child)]

    # row[j] is the price of turning the letters of parent so far into child[:j].
    row = [0]
    for add in adds:
        row.append(row[-1] + add)
    for old in parent:
        drop = _drop_cost(old)
        above, row = row, [row[0] + drop]
        for j, new in enumerate(child):
            row.append(min(above[j] + _replace_cost(old, new), above[j + 1] + drop, row[j] + adds[j]))
    return row[-1]


def attach(entries):
    """Maps each word of a list of (word, earliest, latest) to its parent, or to None for a coinage.

    Words are taken in order of the middles of their ranges. Each is attached to the cheapest of
    those before it, unless coining it is cheaper still. Ties go to whichever comes first.
    """
    parents = {}
    for word, _, _ in sorted(entries, key=lambda entry: entry[1].toordinal() + entry[2].toordinal()):
        nearest = min(parents, key=lambda earlier: change_cost(earlier, word), default=None)
        if nearest is not None and coinage_cost(word) < change_cost(nearest, word):
            nearest = None
        parents[word] = nearest
    return parents

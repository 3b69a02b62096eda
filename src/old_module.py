"""The Python side of old_module.stet."""

import slang_tree
from stet import Spelling


def coinage_price(word: str) -> int:
    return slang_tree.coinage_cost(word)


def change_price(parent: str, child: str) -> int:
    return slang_tree.change_cost(parent, child)


def attach_in_date_order(spellings: list[Spelling]) -> list[int | None]:
    parents = slang_tree.attach(
        [(each.text, each.first_seen.earliest, each.first_seen.latest) for each in spellings]
    )
    positions = {None: None} | {each.text: position for position, each in enumerate(spellings)}
    return [positions[parents[each.text]] for each in spellings]

"""The Python side of old_module.stet."""

import slang_tree
from stet import Spelling

MAX_PRICE = 2**32 - 1


def _call(function, *arguments):
    """Calls the old module. An old script may give up by sys.exit, which would be a panic in Stet."""
    try:
        return function(*arguments)
    except SystemExit as stop:
        raise RuntimeError(f"it called sys.exit({stop.code!r})") from None


def _whole_price(price, link: str) -> int:
    """Returns the price as an int. One that isn't a u32 would be a panic in Stet, so this raises."""
    try:
        if 0 <= price <= MAX_PRICE and price == int(price):
            return int(price)
    except (TypeError, ArithmeticError):
        pass
    raise ValueError(f"{link} costs {price!r}, which isn't a whole number from 0 to {MAX_PRICE}")


def coinage_price(word: str) -> int:
    return _whole_price(_call(slang_tree.coinage_cost, word), f'coining "{word}"')


def change_price(parent: str, child: str) -> int:
    return _whole_price(_call(slang_tree.change_cost, parent, child), f'"{child}" from "{parent}"')


def attach_in_date_order(spellings: list[Spelling]) -> list[int | None]:
    parents = _call(
        slang_tree.attach,
        [(each.text, each.first_seen.earliest, each.first_seen.latest) for each in spellings],
    )
    positions = {None: None} | {each.text: position for position, each in enumerate(spellings)}
    return [positions[parents[each.text]] for each in spellings]

"""The Python side of old_module.stet."""

import functools

from stet import Spelling

MAX_PRICE = 2**32 - 1

# A failure here would stop the program before main, so it's kept for the first question.
_import_failure = None
try:
    import slang_tree
except BaseException as failure:
    _import_failure = failure


def _reports_failures(operation):
    """Fails only with an Exception. Anything else, such as sys.exit, would be a panic in Stet."""

    @functools.wraps(operation)
    def answer(*arguments):
        try:
            if _import_failure is not None:
                raise _import_failure
            return operation(*arguments)
        except Exception:
            raise
        except SystemExit as stop:
            raise RuntimeError(f"it called sys.exit({stop.code!r})") from None
        except BaseException as failure:
            raise RuntimeError(f"it raised {failure!r}") from None

    return answer


def _whole_price(price, link: str) -> int:
    """Returns the price as an int. One that isn't a u32 would be a panic in Stet, so this raises."""
    try:
        if 0 <= price <= MAX_PRICE and price == int(price):
            return int(price)
    except (TypeError, ArithmeticError):
        pass
    raise ValueError(f"{link} costs {price!r}, which isn't a whole number from 0 to {MAX_PRICE}")


@_reports_failures
def coinage_price(word: str) -> int:
    return _whole_price(slang_tree.coinage_cost(word), f'coining "{word}"')


@_reports_failures
def change_price(parent: str, child: str) -> int:
    return _whole_price(slang_tree.change_cost(parent, child), f'"{child}" from "{parent}"')


@_reports_failures
def attach_in_date_order(spellings: list[Spelling]) -> list[int | None]:
    parents = slang_tree.attach(
        [(each.text, each.first_seen.earliest, each.first_seen.latest) for each in spellings]
    )
    positions = {None: None} | {each.text: position for position, each in enumerate(spellings)}
    return [positions[parents[each.text]] for each in spellings]

import ./spellings

fn render_rows(rows: Str) -> Text {
  render(comparison.compare(spellings.parse("spelling,earliest,latest\n{rows}")))
}

test "families are drawn in date order" {
  rows = "very,2005,2005\nsoooo,2004,2004\nzoo,2003,2003\nzo,2002,2002\nsoo,2001,2001\nso,2000,2000"
  expect render_rows(rows) == """
    Old tree, attached in date order: costs 20
    so           2000  6  fresh coinage
    ├─ soo       2001  1
    │  └─ soooo  2004  2
    └─ zo        2002  2
       └─ zoo    2003  1
    very         2005  8  fresh coinage

    New tree, the cheapest: costs 20, which is the same
    so           2000  6  fresh coinage
    ├─ soo       2001  1
    │  └─ soooo  2004  2
    └─ zo        2002  2
       └─ zoo    2003  1
    very         2005  8  fresh coinage

    """
}

test "a tied link is marked with its alternatives" {
  expect render_rows("pls,2000,2001\nplz,2001,2001\npl,2002,2002\nPL,2003,2003").ends_with("""
    New tree, the cheapest: costs 14, which is the same
    pls       2000 to 2001  7  fresh coinage * or from "plz"
    ├─ plz    2001          2  * or a fresh coinage
    └─ pl     2002          3  * or from "plz"
       └─ PL  2003          2

    {legend}
    """)
}

test "wide characters keep the columns in line" {
  expect render_rows("草,2000,2000\nwww,2001,2001")
    .ends_with("草   2000  5  fresh coinage\nwww  2001  7  fresh coinage\n")
}

test "an empty list has two empty trees" {
  expect render_rows("") == """
    Old tree, attached in date order: costs 0

    New tree, the cheapest: costs 0, which is the same

    """
}

test "a grandparent that's definitely later gets a caution" {
  expect render_rows("so,2010,2010\nsoo,2000,2010\nsooo,2000,2000")
    .ends_with("\n\nCaution: \"sooo\" descends from \"so\", which is definitely later.\n")
  expect not render_rows("so,2010,2010\nsoo,2000,2010\nsooo,2000,2010-01-01").contains("Caution")
}

// Lists that the tests of the command share, each followed by the trees that it gives.
import ./helpers { list_header }

pub const two_words = "{list_header}sooo,2000,2004\nso,2002,2006\n"

pub const two_words_trees = """
  Old tree, attached in date order: costs 12
  sooo   2000 to 2004  8  fresh coinage
  └─ so  2002 to 2006  4

  New tree, the cheapest: costs 8, which is 4 less
  so       2002 to 2006  6  fresh coinage
  └─ sooo  2000 to 2004  2

  """

pub const please = """
  spelling,earliest,latest
  please,1985,1990
  pls,1992,1998
  plz,1994,1999
  plx,2004,2005
  plox,2006,2009

  """

pub const please_trees = """
  Old tree, attached in date order: costs 27
  please         1985 to 1990  10  fresh coinage
  └─ pls         1992 to 1998   6
     ├─ plz      1994 to 1999   2
     └─ plx      2004 to 2005   5
        └─ plox  2006 to 2009   4

  New tree, the cheapest: costs 27, which is the same
  please         1985 to 1990  10  fresh coinage
  └─ pls         1992 to 1998   6
     ├─ plz      1994 to 1999   2
     └─ plx      2004 to 2005   5  * or from "plz"
        └─ plox  2006 to 2009   4

  * An equally cheap tree has this link instead. Others may have to change with it.

  """

pub const longer_please = """
  spelling,earliest,latest
  plox,2006,2009
  please,1985,1990
  pls,1992,1998
  plz,1994,1999
  plzzz,2000,2004
  plzz,2002-06,2006
  plx,2004,2005

  """

// The family in `longer_please`, as of 2001.
pub const trees_of_2001 = """
  Old tree, attached in date order: costs 22
  please          1985 to 1990  10  fresh coinage
  └─ pls          1992 to 1998   6
     └─ plz       1994 to 1999   2
        └─ plzzz  2000 to 2004   4

  New tree, the cheapest: costs 22, which is the same
  please          1985 to 1990  10  fresh coinage
  └─ pls          1992 to 1998   6
     └─ plz       1994 to 1999   2
        └─ plzzz  2000 to 2004   4

  """

// The same family, as of 1999.
pub const trees_of_1999 = """
  Old tree, attached in date order: costs 18
  please     1985 to 1990  10  fresh coinage
  └─ pls     1992 to 1998   6
     └─ plz  1994 to 1999   2

  New tree, the cheapest: costs 18, which is the same
  please     1985 to 1990  10  fresh coinage
  └─ pls     1992 to 1998   6
     └─ plz  1994 to 1999   2

  """

// The spellings that begin after 2001 are among the others, and are not in date order.
pub const shuffled_please = """
  spelling,earliest,latest
  plzz,2002-06,2006
  plzzz,2000,2004
  PLZ,2003,2003
  please,1985,1990
  plx,2004,2005
  pls,1992,1998
  pleez,2001,2005
  plz,1994,1999

  """

pub const empty_trees = """
  Old tree, attached in date order: costs 0

  New tree, the cheapest: costs 0, which is the same

  """

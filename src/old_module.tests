// These tests call the real Python module.
import ./helpers { parse_list }

fn attach(rows: Str) -> List<Size?> { OldModule.attach_in_date_order(parse_list(rows)) }

test "each kind of change has its price" {
  expect OldModule.change_price("so", "soooo") == 3
  expect OldModule.change_price("soooo", "so") == 6
  expect OldModule.change_price("yas", "yass") == 2
  expect OldModule.change_price("lol", "lolz") == 4
  expect OldModule.change_price("what", "wat") == 3
  expect OldModule.change_price("please", "plz") == 8
  expect OldModule.change_price("lol", "LOL") == 3
  expect OldModule.change_price("yes", "yas") == 3
  expect OldModule.change_price("yeah", "yeap") == 5
  expect OldModule.coinage_price("olé") == 7
}

test "words are attached in order of the middles of their ranges" {
  expect attach("so,2000,2010\nsoo,2003,2004") == [1, none]
  expect attach("so,2000,2004\nsoo,2003,2004") == [none, 0]
  expect attach("soo,2003,2003\nso,2003,2003") == [none, 0]
  expect attach("so,9999,9999\nsoo,0001,0001") == [1, none]
  expect attach("").is_empty()
}

test "a word takes its nearest predecessor, unless coining it is cheaper" {
  expect attach("so,2000,2000\nsooo,2001,2001\nsoooo,2002,2002\nvery,2003,2003")
    == [none, 0, 1, none]
}

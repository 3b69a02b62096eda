// The way in to the old Python module, legacy/slang_tree.py. old_module.py answers this port.
import glue
import ./spellings { Spelling }

pub port OldModule {
  coinage_price(word: Str) readonly -> u32 fails glue.LibraryError
  change_price(parent: Str, child: Str) readonly -> u32 fails glue.LibraryError

  // Returns the position of each spelling's parent, or none for a fresh coinage.
  attach_in_date_order(spellings: [Spelling]) readonly -> List<Size?> fails glue.LibraryError
}

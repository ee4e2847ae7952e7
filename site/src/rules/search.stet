// Finds homes by what someone has typed of an address.
import ./homes { Home }

// Returns the ids of the first few homes in whose address each typed word begins a word.
pub fn find_homes(homes: [Home], typed: Str) -> List<Size> {
  wanted = typed.lower_ascii()
  var found = List<Size>()
  for home in homes {
    if found.size == 8 { break }
    address = " {home.address.lower_ascii()}"
    if wanted.words().list().all(word => address.contains(" {word}")) { found.push(home.id) }
  }

  found
}

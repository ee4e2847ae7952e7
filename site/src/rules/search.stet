// Finds homes by what someone has typed of an address.
import ./homes { Home }

const most_listed = 8

table spelled_out(word: Str) -> Str {
  "rd" => "road"
  "ln" => "lane"
  "ct" => "court"
  "yd" => "yard"
  "wy" => "way"
  else => word
}

// Returns the ids of the first few homes whose addresses account for the most of the typed words.
// So "5 Mill" finds Mill Lane, and not the rest of Millside.
pub fn find_homes(homes: [Home], typed: Str) -> List<Size> {
  plain = typed.lower_ascii().replace(",", " ").replace(".", " ")
  words = plain.words().list().map(word => Text(spelled_out(word)))
  var found = List<Size>(), best = 0
  for home in homes {
    if found.size == most_listed and best == words.size { break }
    count = words_in_address(home, words) else continue
    if count > best { (found, best) = ([], count) }
    if count == best and found.size < most_listed { found.push(home.id) }
  }

  found
}

// How many words, from the first on, each begin a word of the home's address. It's none unless any
// others follow some of those, and each begin a word of its neighborhood or the town.
fn words_in_address(home: Home, words: [Text]) -> Size? {
  address = " {home.address.lower_ascii()}"
  count = words.find_where(word => not address.contains(" {word}")) else return words.size
  if count == 0 { return none }
  place = " {home.neighborhood.label.lower_ascii()} alder bay"
  if words[count..].all(word => place.contains(" {word}")) { count } else { none }
}

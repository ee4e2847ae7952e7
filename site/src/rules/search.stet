// Finds homes by what someone has typed of an address.
import ./homes { Home }

const most_listed = 8

table spelled_out(word: Str) -> Str {
  "rd" => "road"
  "ln" => "lane"
  "ct" => "court"
  "yd" => "yard"
  "wy" => "way"
  else => word
}

fn words_of(typed: Str) -> List<Text> {
  plain = typed.lower_ascii().replace(",", " ").replace(".", " ")
  plain.words().list().map(word => Text(spelled_out(word)))
}

// Returns the ids of the first few homes whose addresses account for the most of the typed words.
// So "5 Mill" finds Mill Lane, and not the rest of Millside.
pub fn find_homes(homes: [Home], typed: Str) -> List<Size> {
  words = words_of(typed)
  var found = List<Size>(), best = 0
  for home in homes {
    if found.size == most_listed and best == words.size { break }
    count = words_in_address(home, words) else continue
    if count > best { (found, best) = ([], count) }
    if count == best and found.size < most_listed { found.push(home.id) }
  }

  found
}

// How many words, from the first on, each begin a word of the home's address. It's none unless any
// others follow some of those, and each begin a word of its neighborhood or the town.
fn words_in_address(home: Home, words: [Text]) -> Size? {
  address = " {home.address.lower_ascii()}"
  count = words.find_where(word => not address.contains(" {word}")) else return words.size
  if count == 0 { return none }
  place = " {home.neighborhood.label.lower_ascii()} alder bay"
  if words[count..].all(word => place.contains(" {word}")) { count } else { none }
}

// Finds a home by its whole address, where nobody is there to choose from a list.
pub type Directory { by_first_word: Map<Text, List<Listing>> }

// `place` has the words that may follow the address.
data Listing { id: Size, address: List<Text>, place: List<Text> }

pub fn Directory.new(homes: [Home]) -> Directory {
  var by_first_word = Map<Text, List<Listing>>()
  for home in homes {
    (address, place) = (words_of(home.address), words_of("{home.neighborhood.label} Alder Bay"))
    by_first_word.get_or_insert(address[0], []).push(Listing { id: home.id, address, place })
  }

  Directory { by_first_word }
}

pub fn Directory.find(self, typed: Str) -> Size? {
  words = words_of(typed)
  for listing in try @by_first_word.get(try words.first()) {
    count = listing.address.size
    if words.size < count or words[..count] != listing.address { continue }
    if words[count..].all(word => listing.place.has(word)) { return listing.id }
  }

  none
}

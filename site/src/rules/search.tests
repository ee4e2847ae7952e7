import ../town/town { make_homes }
import ./homes { Neighborhood }

fn shortened(address: Str) -> Text {
  var short = Text(address)
  for (long, abbreviation) in [
    ("Road", "Rd."), ("Lane", "LN"), ("Court", "Ct"), ("Yard", "yd"), ("Way", "Wy"),
  ] {
    short = short.replace(" {long}", " {abbreviation}")
  }

  short
}

// What may follow the home's address.
fn endings(home: Home) -> List<Text> {
  place = home.neighborhood.label
  ["", ", {place}", ", Alder Bay", ", {place}, Alder Bay"]
}

// Two homes on each street, one of whose numbers begins many others.
fn some_of(homes: [Home]) -> List<Home> {
  homes.filter(home => home.address.starts_with("1 ") or home.address.starts_with("57 "))
}

test "every home's full address lists it first, with or without its neighborhood and the town" {
  set_time_limit(120s)
  (homes, neighborhood) = (make_homes(), each(Neighborhood.all))
  for home in homes.filter(home => home.neighborhood == neighborhood) {
    for ending in endings(home) {
      expect find_homes(homes, "{home.address}{ending}").first() == home.id
    }
  }
}

test "a home stays first at each key of what follows its address, shortened or not" {
  set_time_limit(120s)
  homes = make_homes()
  for home in some_of(homes) {
    for ending in endings(home) + [" alder bay {home.neighborhood.label.upper_ascii()}."] {
      for size in 0..=ending.size {
        for address in [home.address, shortened(home.address)] {
          expect find_homes(homes, "{address}{ending[..size]}").first() == home.id
        }
      }
    }
  }
}

test "an address finds nothing in any other neighborhood" {
  set_time_limit(120s)
  homes = make_homes()
  for home in some_of(homes) {
    for other in Neighborhood.all.filter(it => it != home.neighborhood) {
      for before in ["", ", Alder Bay", ", {home.neighborhood.label}"] {
        expect find_homes(homes, "{home.address}{before}, {other.label}") == []
      }
    }
  }
}

// The plain rule: each typed word begins a word of the address.
fn by_address_alone(homes: [Home], typed: Str) -> List<Size> {
  words = typed.words().list()
  found = homes.filter(home => {
    own = home.address.lower_ascii().words().list().map(word => Text(word))
    words.all(word => own.any(it => it.starts_with(word.lower_ascii())))
  })

  found[..min(found.size, 8)].map(home => home.id)
}

test "words that begin an address's words list just those homes, whatever else they could begin" {
  set_time_limit(120s)
  homes = make_homes()
  words = Set.of(some_of(homes).flat_map(home => home.address.words().list().map(it => Text(it))))
  for word in words {
    for size in 0..=word.size {
      start = Text(word[..size])
      for typed in [start, "5 {start}", "{start} 12"] {
        wanted = by_address_alone(homes, typed)
        if not wanted.is_empty() { expect find_homes(homes, typed) == wanted }
      }
    }
  }
}

test "a neighborhood or the town narrows part of an address, but isn't one by itself" {
  homes = make_homes()
  expect find_homes(homes, "5 Mill, Millside") == find_homes(homes, "5 Mill")
  expect find_homes(homes, "5 Ridge, Heights") == find_homes(homes, "5 Ridge Road")
  expect find_homes(homes, "Millside") == [] and find_homes(homes, "Alder Bay") == []
}

test "the directory finds every home by its whole address, however the search would take it" {
  set_time_limit(120s)
  homes = make_homes()
  directory = Directory(homes)
  for home in homes {
    for address in [home.address, shortened(home.address), home.address.upper_ascii()] {
      for ending in endings(home) { expect directory.find("{address}{ending}") == home.id }
    }
  }
}

test "the directory never guesses from part of an address, or from one in another place" {
  homes = make_homes()
  directory = Directory(homes)
  for home in some_of(homes) {
    for size in 0..home.address.size {
      for ending in endings(home) {
        expect directory.find("{home.address[..size]}{ending}") is none
      }
    }

    expect directory.find(home.address.cut(' ').1 else "") is none
    others = Neighborhood.all.filter(it => it != home.neighborhood).map(it => Text(it.label))
    for ending in others + ["A", "2", "East"] {
      expect directory.find("{home.address} {ending}") is none
    }
  }
}

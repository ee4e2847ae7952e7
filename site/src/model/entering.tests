// A slow, plain model of entries, written from their tickets. It edits the records as each entry is
// made, as a clerk would.
import ../rules/homes { History, Home, Price, Sale }

// `kind` is "sale", "renovation", "correction" or "set aside". The second and last have a price
// of 0.
pub data Note { address: Text, kind: Text, month: Int, price: Int = 0 }

pub fn with_notes(town: [Home], notes: [Note]) -> List<Home> {
  town.map(home => {
    var sales = home.history.sales, renovations = home.history.renovations
    var aside = home.history.set_aside
    for note in notes.filter(note => note.address == home.address) {
      if note.kind == "renovation" {
        renovations.push(note.month)
        continue
      }

      if note.kind != "sale" { sales.retain(sale => sale.month != note.month) }
      if note.kind == "set aside" { aside.push(note.month) }
      if aside.has(note.month) { continue }
      sales.push(Sale { month: note.month, price: Price(note.price) })
    }

    Home { ..home, history: History(sales, renovations, set_aside: aside.sorted()) }
  })
}

// `town` has the notes written in.
pub fn is_doubtful(note: Note, town: [Home]) -> Bool {
  if note.kind == "renovation" { return false }
  history = town.filter(home => home.address == note.address)[0].history
  if history.set_aside.has(note.month) { return false }
  sales = history.sales
  before = sales.filter(sale => sale.month < note.month).max_by(sale => sale.month)
  after = sales.filter(sale => sale.month > note.month).min_by(sale => sale.month)
  [before, after].filter_map(sale => sale?.price).any(price => {
    F64(note.price) > 2.0 * F64(price) or F64(note.price) < 0.5 * F64(price)
  })
}

pub fn is_taken(note: Note, town: [Home], notes: [Note]) -> Bool {
  home = town.first_where(home => home.address == note.address) else return false
  if note.kind is "correction" | "set aside" {
    return home.history.sales.any(sale => sale.month == note.month and sale.price != note.price)
      and not notes.any(it => Note { ..it, price: note.price } == note)
  }

  history = with_notes([home], notes)[0].history
  months = if note.kind == "sale" {
    history.sales.map(it => it.month) + history.set_aside
  } else {
    history.renovations
  }

  not months.has(note.month)
}

// The town's own sales and renovations, as a file might repeat them.
pub fn recorded_notes(town: [Home]) -> List<Note> {
  town.flat_map(home => {
    address = home.address
    home.history.sales.map(it => Note { address, kind: "sale", month: it.month, price: it.price })
      + home.history.renovations.map(month => Note { address, kind: "renovation", month })
  })
}

pub fn file_of(notes: [Note]) -> Text {
  var text = "address,entry,year,month,price\n"
  for note in notes {
    text.add("{note.address},{note.kind},{2019 + note.month / 12},{note.month % 12 + 1},")
    text.add(if note.price == 0 { "\n" } else { "{note.price}\n" })
  }

  text
}

// The choices that are kept in the page's address, so that a view can be reloaded or sent on.
import ./calendar { Quarter, all_quarters, last_quarter, quarter_name }
import ./period { Period }
import ./selection { Facet, Selection }

pub data Bookmark { selection: Selection, period: Period, start: Quarter }

// The query's parameters, each of which is "" if it's missing.
pub data Parameters { homes: Text, from: Text, to: Text, start: Text }

// A first visit shows the last year's change.
const opening_period = Period { from: last_quarter - 4, to: last_quarter }

pub fn Bookmark.write(self) -> Parameters {
  Parameters {
    homes: @selection.groups.map(group => group.name()).join("-"),
    from: quarter_code(@period.from),
    to: quarter_code(@period.to),
    start: quarter_code(@start),
  }
}

// Anything that can't be read is as it would be on a first visit.
pub fn Bookmark.read(parameters: Parameters) -> Bookmark {
  all_groups = Facet.all.flat_map(facet => facet.groups())
  var selection = Selection {}
  for name in parameters.homes.split('-') {
    group = all_groups.first_where(group => group.name() == name) else continue
    if not selection.groups.has(group) { selection.toggle(group) }
  }

  Bookmark {
    selection,
    period: read_period(parameters) else opening_period,
    start: read_quarter(parameters.start) else 0,
  }
}

fn quarter_code(quarter: Quarter) -> Text { quarter_name(quarter).replace(" ", "") }

fn read_quarter(code: Str) -> Quarter? {
  all_quarters.first_where(quarter => quarter_code(quarter) == code)
}

fn read_period(parameters: Parameters) -> Period? {
  Period.between(try read_quarter(parameters.from), try read_quarter(parameters.to))
}

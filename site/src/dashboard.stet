// What the person has chosen, and the figures that follow from it.
import router
import ./entries
import ./rules/amendment { amend }
import ./rules/bookmark { Bookmark, Parameters }
import ./rules/calendar { Quarter }
import ./rules/checking { included_in }
import ./rules/comparison { compare }
import ./rules/market { Market }
import ./rules/mix
import ./rules/period { Period }
import ./rules/period_picker { End, PeriodPicker }
import ./rules/selection { Facet, Group, Selection }

pub var selection = bookmark_in_address().selection
pub var start = bookmark_in_address().start

// This is none until someone picks a way to split the sales.
var chosen_facet: Facet? = none
pub var picker = PeriodPicker(bookmark_in_address().period)
pub var open_home_id: Size? = none

pub live homes = amend(entries.records, entries.ledger)
pub live market = Market(@homes, @selection, @start)
pub live included = included_in(@selection, @homes, entries.ledger)
pub live facet = @chosen_facet else @selection.open_facet()
pub live segments = mix.segments(@market, @homes, @facet)
pub live period = @picker.shown()
pub live comparison = compare(@market, @period)

live bookmark = Bookmark { selection: @selection, period: @picker.chosen, start: @start }

fn bookmark_in_address() -> Bookmark {
  Bookmark.read(Parameters {
    homes: router.query("homes") else "",
    from: router.query("from") else "",
    to: router.query("to") else "",
    start: router.query("start") else "",
  })
}

task keep_address {
  restart on @bookmark

  if @bookmark == bookmark_in_address() { return }
  it = @bookmark.write()
  router.replace("?homes={it.homes}&from={it.from}&to={it.to}&start={it.start}")
}

// The new selection may have no chart, and then a drag would never hear of its end.
pub fn toggle(group: Group) {
  @picker.cancel()
  @selection.toggle(group)
}

pub fn clear_selection() { @selection = Selection {} }

pub fn start_at(quarter: Quarter) { @start = quarter }

pub fn split_by(chosen: Facet) { @chosen_facet = chosen }

pub fn choose_period(chosen: Period) { @picker = PeriodPicker(chosen) }

pub fn pick_end(end: End, quarter: Quarter) { @picker.pick(end, quarter) }

pub fn finish_picking() { @picker.finish_picking() }

pub fn begin_drag(pointer: Int, button: Int, quarter: Quarter) {
  claim if button != 0 { identical(@picker, old @picker) }

  @picker.press(pointer, button, quarter)
}

pub fn move_drag(pointer: Int, quarter: Quarter) { @picker.move_to(pointer, quarter) }

pub fn end_drag(pointer: Int) { @picker.release(pointer) }

pub fn cancel_drag() { @picker.cancel() }

pub fn open_home(id: Size) { @open_home_id = id }

pub fn close_home() { @open_home_id = none }

// What the person has chosen, and the figures that follow from it.
import ./rules/calendar { Quarter }
import ./rules/market { Market }
import ./rules/selection { Group, Selection }
import ./town/town

pub var homes = town.make_homes()
pub var selection = Selection {}
pub var start: Quarter = 0

pub live market = Market(@homes, @selection, @start)

pub fn toggle(group: Group) { @selection.toggle(group) }

pub fn clear_selection() { @selection = Selection {} }

pub fn start_at(quarter: Quarter) { @start = quarter }

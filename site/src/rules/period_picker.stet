// Picks the period, by a drag across the chart or by the selects for its two ends.
import ./calendar { Quarter, last_quarter }
import ./period { Period }

pub type End = from | to

// An end that reaches or passes the other pushes it along.
fn with_end(period: Period, end: End, quarter: Quarter) -> Period {
  match end {
    :from => Period { from: quarter, to: max(period.to, quarter + 1) }
    :to => Period { from: min(period.from, quarter - 1), to: quarter }
  }
}

// A select reports each quarter that typing or the arrow keys pass. So until it's left, each is
// applied to the period as it was `before` the first.
data Picking { end: End, before: Period }

// A drag that's under way. `draft` is the period that it has covered so far.
data Drag { pointer: Int, anchor: Quarter, draft: Period }

// The chosen period, and any drag or select that's in the middle of changing it. Only the pointer
// that began a drag can move or end it.
pub type PeriodPicker { pub readonly chosen: Period, drag: Drag? = none, picking: Picking? = none }

pub fn PeriodPicker.new(chosen: Period) -> PeriodPicker { PeriodPicker { chosen } }

pub fn PeriodPicker.is_dragging(self) -> Bool { @drag is not none }

pub fn PeriodPicker.is_held_by(self, pointer: Int) -> Bool { @drag?.pointer == pointer }

pub fn PeriodPicker.shown(self) -> Period { @drag?.draft else @chosen }

// A press on either end of the period moves that end, and one anywhere else begins a new period.
// Only the main button counts, which a browser numbers 0, as it does a finger.
pub fn PeriodPicker.press(edit self, pointer: Int, button: Int, quarter: Quarter) {
  claim @chosen == old @chosen
  claim if button != 0 or (old @drag is some(drag) and drag.pointer != pointer) {
    identical(self, old self)
  } else {
    @is_held_by(pointer) and @shown() == @chosen
  }

  if button != 0 or (@is_dragging() and not @is_held_by(pointer)) { return }
  (from, to) = (@chosen.from, @chosen.to)
  anchor = if quarter == from { to } else if quarter == to { from } else { quarter }
  @drag = Drag { pointer, anchor, draft: @chosen }
}

pub fn PeriodPicker.move_to(edit self, pointer: Int, quarter: Quarter) {
  claim @chosen == old @chosen and @drag?.pointer == old @drag?.pointer
  claim if old @drag?.pointer != pointer { identical(self, old self) }

  if not @is_held_by(pointer) { return }
  if edit @drag is some(drag) and Period.between(drag.anchor, quarter) is some(period) {
    drag.draft = period
  }
}

pub fn PeriodPicker.release(edit self, pointer: Int) {
  claim if old @drag?.pointer == pointer {
    @chosen == (old self).shown() and not @is_dragging() and @picking is none
  } else {
    identical(self, old self)
  }

  if not @is_held_by(pointer) { return }
  self = PeriodPicker(@shown())
}

pub fn PeriodPicker.cancel(edit self) {
  claim @shown() == old @chosen and not @is_dragging()

  @drag = none
}

// Moves one end to the quarter that its select is now on.
pub fn PeriodPicker.pick(edit self, end: End, quarter: Quarter) {
  require if end is :from { quarter < last_quarter } else { quarter > 0 }
  spec put = (old self).before_picking(end)

  // The other end stays where it was put, unless the two would meet or cross.
  claim if end is :from {
    @shown().from == quarter and @shown().to == if quarter < put.to { put.to } else { quarter + 1 }
  } else {
    @shown().to == quarter
      and @shown().from == if put.from < quarter { put.from } else { quarter - 1 }
  }

  claim @chosen == @shown()

  before = @before_picking(end)
  self = PeriodPicker { chosen: with_end(before, end, quarter), picking: Picking { end, before } }
}

fn PeriodPicker.before_picking(self, end: End) -> Period {
  claim if @picking?.end != end or @is_dragging() { result == @shown() }

  if @picking is some(it) and it.end == end and not @is_dragging() { it.before } else { @shown() }
}

pub fn PeriodPicker.finish_picking(edit self) {
  claim identical(self, PeriodPicker { ..old self, picking: none })

  @picking = none
}

// A quarter that a select only passed leaves no trace, and so nor do any number of them.
pub proof fn only_the_last_pick_counts(
  picker: PeriodPicker,
  end: End,
  passed: Quarter,
  quarter: Quarter,
) {
  require if end is :from { max(passed, quarter) < last_quarter } else { min(passed, quarter) > 0 }
  claim identical(picked(picked(picker, end, passed), end, quarter), picked(picker, end, quarter))
}

spec fn picked(picker: PeriodPicker, end: End, quarter: Quarter) -> PeriodPicker {
  require if end is :from { quarter < last_quarter } else { quarter > 0 }

  var changed = picker
  changed.pick(end, quarter)
  changed
}

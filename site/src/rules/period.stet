// The stretch of time that's being explained, and the gestures that pick it.
import ./calendar { Quarter, last_quarter, quarter_name }

pub data Period { from: Quarter, to: Quarter } where from < to

pub fn Period.between(a: Quarter, b: Quarter) -> Period? {
  if a == b { return none }
  Period { from: min(a, b), to: max(a, b) }
}

pub fn Period.name(self) -> Text { "{quarter_name(@from)} to {quarter_name(@to)}" }

pub fn Period.overlaps(self, other: Period) -> Bool { @from < other.to and other.from < @to }

pub type End = from | to

// An end that reaches or passes the other pushes it along.
fn Period.with_end(self, end: End, quarter: Quarter) -> Period {
  match end {
    :from => Period { from: quarter, to: max(@to, quarter + 1) }
    :to => Period { from: min(@from, quarter - 1), to: quarter }
  }
}

// A select reports each quarter that typing or the arrow keys pass. So until it's left, each is
// applied to the period as it was `before` the first.
data Picking { end: End, before: Period }

// A drag that's under way. `draft` is the period that it has covered so far.
data Drag { pointer: Int, anchor: Quarter, draft: Period }

// Only the pointer that began a drag can move or end it.
pub type Brush { pub readonly chosen: Period, drag: Drag? = none, picking: Picking? = none }

pub fn Brush.new(chosen: Period) -> Brush { Brush { chosen } }

pub fn Brush.is_dragging(self) -> Bool { @drag is not none }

pub fn Brush.is_held_by(self, pointer: Int) -> Bool { @drag?.pointer == pointer }

pub fn Brush.shown(self) -> Period { @drag?.draft else @chosen }

// A press on either end of the period moves that end, and one anywhere else begins a new period.
// Only the main button counts, which a browser numbers 0, as it does a finger.
pub fn Brush.press(edit self, pointer: Int, button: Int, quarter: Quarter) {
  claim @chosen == old @chosen
  claim if button != 0 or (old @drag is some(drag) and drag.pointer != pointer) {
    identical(self, old self)
  } else {
    @is_held_by(pointer) and @shown() == @chosen
  }

  if button != 0 or (@is_dragging() and not @is_held_by(pointer)) { return }
  (from, to) = (@chosen.from, @chosen.to)
  anchor = if quarter == from { to } else if quarter == to { from } else { quarter }
  @drag = Drag { pointer, anchor, draft: @chosen }
}

pub fn Brush.move_to(edit self, pointer: Int, quarter: Quarter) {
  claim @chosen == old @chosen and @drag?.pointer == old @drag?.pointer
  claim if old @drag?.pointer != pointer { identical(self, old self) }

  if not @is_held_by(pointer) { return }
  if edit @drag is some(drag) and Period.between(drag.anchor, quarter) is some(period) {
    drag.draft = period
  }
}

pub fn Brush.release(edit self, pointer: Int) {
  claim if old @drag?.pointer == pointer {
    @chosen == (old self).shown() and not @is_dragging() and @picking is none
  } else {
    identical(self, old self)
  }

  if not @is_held_by(pointer) { return }
  self = Brush(@shown())
}

pub fn Brush.cancel(edit self) {
  claim @shown() == old @chosen and not @is_dragging()

  @drag = none
}

// Moves one end to the quarter that its select is now on.
pub fn Brush.pick(edit self, end: End, quarter: Quarter) {
  require if end is :from { quarter < last_quarter } else { quarter > 0 }
  spec put = (old self).before_picking(end)

  // The other end stays where it was put, unless the two would meet or cross.
  claim if end is :from {
    @shown().from == quarter and @shown().to == if quarter < put.to { put.to } else { quarter + 1 }
  } else {
    @shown().to == quarter
      and @shown().from == if put.from < quarter { put.from } else { quarter - 1 }
  }

  claim @chosen == @shown()

  before = @before_picking(end)
  self = Brush { chosen: before.with_end(end, quarter), picking: Picking { end, before } }
}

fn Brush.before_picking(self, end: End) -> Period {
  claim if @picking?.end != end or @is_dragging() { result == @shown() }

  if @picking is some(it) and it.end == end and not @is_dragging() { it.before } else { @shown() }
}

pub fn Brush.finish_picking(edit self) {
  claim identical(self, Brush { ..old self, picking: none })

  @picking = none
}

// A quarter that a select only passed leaves no trace, and so nor do any number of them.
pub proof fn only_the_last_pick_counts(brush: Brush, end: End, passed: Quarter, quarter: Quarter) {
  require if end is :from { max(passed, quarter) < last_quarter } else { min(passed, quarter) > 0 }
  claim identical(picked(picked(brush, end, passed), end, quarter), picked(brush, end, quarter))
}

spec fn picked(brush: Brush, end: End, quarter: Quarter) -> Brush {
  require if end is :from { quarter < last_quarter } else { quarter > 0 }

  var changed = brush
  changed.pick(end, quarter)
  changed
}

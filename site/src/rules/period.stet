// The stretch of time that's being explained, and the gesture that picks it.
import ./calendar { Quarter, quarter_name }

pub data Period { from: Quarter, to: Quarter } where from < to

pub fn Period.between(a: Quarter, b: Quarter) -> Period? {
  if a == b { return none }
  Period { from: min(a, b), to: max(a, b) }
}

pub fn Period.name(self) -> Text { "{quarter_name(@from)} to {quarter_name(@to)}" }

pub fn Period.overlaps(self, other: Period) -> Bool { @from < other.to and other.from < @to }

// A drag that's under way. `draft` is the period that it has covered so far.
data Drag { pointer: Int, anchor: Quarter, draft: Period }

// Only the pointer that began a drag can move or end it.
pub type Brush { pub readonly chosen: Period, drag: Drag? = none }

pub fn Brush.new(chosen: Period) -> Brush { Brush { chosen } }

pub fn Brush.is_dragging(self) -> Bool { @drag is not none }

pub fn Brush.is_held_by(self, pointer: Int) -> Bool { @drag?.pointer == pointer }

pub fn Brush.shown(self) -> Period { @drag?.draft else @chosen }

// A press on either end of the period moves that end, and one anywhere else begins a new period.
// Only the main button counts, which a browser numbers 0, as it does a finger.
pub fn Brush.press(edit self, pointer: Int, button: Int, quarter: Quarter) {
  claim @chosen == old @chosen
  claim if button != 0 or (old @drag is some(drag) and drag.pointer != pointer) {
    identical(self, old self)
  } else {
    @is_held_by(pointer) and @shown() == @chosen
  }

  if button != 0 or (@is_dragging() and not @is_held_by(pointer)) { return }
  (from, to) = (@chosen.from, @chosen.to)
  anchor = if quarter == from { to } else if quarter == to { from } else { quarter }
  @drag = Drag { pointer, anchor, draft: @chosen }
}

pub fn Brush.move_to(edit self, pointer: Int, quarter: Quarter) {
  claim @chosen == old @chosen and @drag?.pointer == old @drag?.pointer
  claim if old @drag?.pointer != pointer { identical(self, old self) }

  if not @is_held_by(pointer) { return }
  if edit @drag is some(drag) and Period.between(drag.anchor, quarter) is some(period) {
    drag.draft = period
  }
}

pub fn Brush.release(edit self, pointer: Int) {
  claim if old @drag?.pointer == pointer {
    @chosen == (old self).shown() and not @is_dragging()
  } else {
    identical(self, old self)
  }

  if not @is_held_by(pointer) { return }
  @chosen = @shown()
  @drag = none
}

pub fn Brush.cancel(edit self) {
  claim @shown() == old @chosen and not @is_dragging()

  @drag = none
}

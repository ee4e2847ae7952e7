// The stretch of time that's being explained, and the gesture that picks it.
import ./calendar { Quarter, quarter_name }

pub data Period { from: Quarter, to: Quarter } where from < to

pub fn Period.between(a: Quarter, b: Quarter) -> Period? {
  if a == b { return none }
  Period { from: min(a, b), to: max(a, b) }
}

pub fn Period.name(self) -> Text { "{quarter_name(@from)} to {quarter_name(@to)}" }

pub fn Period.overlaps(self, other: Period) -> Bool { @from < other.to and other.from < @to }

// A drag that's under way. `draft` is the period that it has covered so far.
data Drag { anchor: Quarter, draft: Period }

pub type Brush { pub readonly chosen: Period, drag: Drag? = none }

pub fn Brush.new(chosen: Period) -> Brush { Brush { chosen } }

pub fn Brush.is_dragging(self) -> Bool { @drag is not none }

pub fn Brush.shown(self) -> Period { @drag?.draft else @chosen }

// A press on either end of the period moves that end, and one anywhere else begins a new period.
pub fn Brush.press(edit self, quarter: Quarter) {
  claim @chosen == old @chosen and @shown() == @chosen

  (from, to) = (@chosen.from, @chosen.to)
  anchor = if quarter == from { to } else if quarter == to { from } else { quarter }
  @drag = Drag { anchor, draft: @chosen }
}

pub fn Brush.move_to(edit self, quarter: Quarter) {
  claim @chosen == old @chosen

  if edit @drag is some(drag) and Period.between(drag.anchor, quarter) is some(period) {
    drag.draft = period
  }
}

pub fn Brush.release(edit self) {
  claim @chosen == (old self).shown() and not @is_dragging()

  @chosen = @shown()
  @drag = none
}

pub fn Brush.cancel(edit self) {
  claim @shown() == old @chosen and not @is_dragging()

  @drag = none
}

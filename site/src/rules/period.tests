const mouse = 1
const finger = 2

test "a drag with the right button changes nothing" {
  var brush = Brush(Period { from: 27, to: 31 })
  brush.press(mouse, 2, 4)
  brush.move_to(mouse, 8)
  brush.release(mouse)
  expect brush.chosen == Period { from: 27, to: 31 }
}

type Step = press(Quarter) | move_to(Quarter) | release

fn take_step(edit brush: Brush, pointer: Int, step: Step) {
  match step {
    :press(quarter) => brush.press(pointer, 0, quarter)
    :move_to(quarter) => brush.move_to(pointer, quarter)
    :release => brush.release(pointer)
  }
}

test "a drag ends where its own pointer left it, whatever another does meanwhile" (
  early: List<Step>,
  late: List<Step>,
) {
  var brush = Brush(Period { from: 27, to: 31 })
  brush.press(mouse, 0, 4)
  for step in early { take_step(edit brush, finger, step) }
  brush.move_to(mouse, 8)
  for step in late { take_step(edit brush, finger, step) }
  brush.release(mouse)
  expect brush.chosen == Period { from: 4, to: 8 } and not brush.is_dragging()
}

test "a drag that ends makes the next pick start afresh, and one that's abandoned doesn't" {
  var brush = Brush(Period { from: 27, to: 31 })
  brush.pick(:to, 4)
  brush.press(finger, 0, 10)
  brush.move_to(finger, 14)
  is_abandoned = each(true, false)
  if is_abandoned { brush.cancel() } else { brush.release(finger) }
  brush.pick(:to, 30)
  expect brush.chosen == Period { from: if is_abandoned { 27 } else { 10 }, to: 30 }
}

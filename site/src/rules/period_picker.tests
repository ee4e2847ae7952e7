const mouse = 1
const finger = 2

test "a drag with the right button changes nothing" {
  var picker = PeriodPicker(Period { from: 27, to: 31 })
  picker.press(mouse, 2, 4)
  picker.move_to(mouse, 8)
  picker.release(mouse)
  expect picker.chosen == Period { from: 27, to: 31 }
}

type Step = press(Quarter) | move_to(Quarter) | release

fn take_step(edit picker: PeriodPicker, pointer: Int, step: Step) {
  match step {
    :press(quarter) => picker.press(pointer, 0, quarter)
    :move_to(quarter) => picker.move_to(pointer, quarter)
    :release => picker.release(pointer)
  }
}

test "a drag ends where its own pointer left it, whatever another does meanwhile" (
  early: List<Step>,
  late: List<Step>,
) {
  var picker = PeriodPicker(Period { from: 27, to: 31 })
  picker.press(mouse, 0, 4)
  for step in early { take_step(edit picker, finger, step) }
  picker.move_to(mouse, 8)
  for step in late { take_step(edit picker, finger, step) }
  picker.release(mouse)
  expect picker.chosen == Period { from: 4, to: 8 } and not picker.is_dragging()
}

test "a drag that ends makes the next pick start afresh, and one that's abandoned doesn't" {
  var picker = PeriodPicker(Period { from: 27, to: 31 })
  picker.pick(:to, 4)
  picker.press(finger, 0, 10)
  picker.move_to(finger, 14)
  is_abandoned = each(true, false)
  if is_abandoned { picker.cancel() } else { picker.release(finger) }
  picker.pick(:to, 30)
  expect picker.chosen == Period { from: if is_abandoned { 27 } else { 10 }, to: 30 }
}

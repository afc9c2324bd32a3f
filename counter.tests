import sim
import tasks

test "a count reaches its limit, and panics if it would pass it" {
  more = each(0, 1, 2, 3, Size.largest())
  sim.allow_panics(1)
  var has_panicked = false
  tasks.isolated(() => { _ = add(Size.largest() - 2, more) }) catch tasks.StopReport(_) {
    has_panicked = true
  }

  expect has_panicked == (more > 2)
}

type Count = Size where it <= 40

// A removal takes a run of numbers, counting back from the next one, so that the list is swept.
type Step = add(Count) | remove(Count, Count)
type Steps = List<Step> where it.size <= 24

test "a roster agrees with a list that keeps its gaps" (steps: Steps) {
  var roster = Roster<Text>.new(), model = List<Text?>()
  for step in steps {
    match step {
      :add(count) => for _ in 0..count {
        roster.add("value {model.size}")
        model.push("value {model.size}")
      }
      :remove(back, count) => {
        from = max(model.size - 2 * back, 0)
        for number in from..from + count {
          wanted = if number < model.size { model[number].take() } else { none }
          expect roster.remove(number) == wanted
        }
      }
    }

    expect roster.next_number() == model.size and roster.get(model.size) is none
    var left = List<Number>()
    for number, value in model {
      expect roster.get(number) == value
      if value is not none { left.push(number) }
    }

    expect roster.numbers().sorted() == left
  }
}

test "a value that outlives its neighbors can still be edited and removed" {
  var roster = Roster<Int>.new()
  for number in 0..100 { roster.add(number) }
  for number in 0..100 {
    if number != 7 { expect roster.remove(number) == number }
  }

  expect roster.recent.is_empty() and roster.numbers() == [7] and roster.next_number() == 100
  if edit roster.get(7) is some(value) { value = -1 }
  expect roster.remove(7) == -1 and roster.remove(7) is none
}

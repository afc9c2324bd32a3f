// Values that are numbered in the order that they're added. No number is used twice, and memory
// follows the values that are left, in whatever order the others are removed.
//
// The recent ones are in a list, where finding one takes no hashing. Once that's mostly gaps, those
// still in it move to a map, and the list starts again.

import hint
import ./counter
import ./shrinking { few_entries, remove_and_shrink }

pub type Number = Int where it >= 0

type Older<T: Owned> { values: Map<Number, T> = Map(), most_values: Size = 0 }

pub type Roster<T: Owned> {
  recent: List<T?> = [],
  recent_left: Size = 0,         // How many of those aren't gaps.
  first_recent: Size = 0,        // The number of `recent[0]`.
  older: Box<Older<T>>? = none,  // It's boxed, since most rosters never need it.
}
  claim @recent_left == @recent.count(slot => slot is not none)
  claim if @older is some(older) {
    every number, _ in older.values { number < @first_recent }
  }

pub spec fn Roster.has(self, number: Number) -> Bool { @get(number) is not none }

// Whether every value but one is as it was in `before`.
pub spec fn Roster.changed_only(self, number: Number, before: Roster<T>) -> Bool {
  every other: Number { other == number or identical(@get(other), before.get(other)) }
}

// Whether these are the numbers of the values that are left, each of them once.
pub spec fn Roster.is_listed_by(self, numbers: [Number]) -> Bool {
  are_distinct(numbers) and every number: Number { numbers.has(number) == @has(number) }
}

spec fn are_distinct(numbers: [Int]) -> Bool {
  every j in 0..numbers.size {
    every i in 0..j { numbers[i] != numbers[j] }
  }
}

pub fn Roster.new<T: Owned>() -> Roster<T> { Roster {} }

// The number that the next value will get, which is how many have ever been added.
pub fn Roster.next_number(self) -> Number { @first_recent + @recent.size }

// Returns the value with this number, to read or edit in place, unless it has been removed.
pub fn Roster.get(self, number: Number) -> edit T? {
  edit slot = @recent.get(number - @first_recent) else return @get_older(number)
  edit value = try slot
  value
}

// Keeping the hashing out of line leaves the callers of `get` small.
fn Roster.get_older(self, number: Number) -> edit T? {
  hint.no_inline()
  edit older = try @older
  older.values.get(number)
}

// Returns the numbers of the values that are left, in no particular order.
pub fn Roster.numbers(self) -> List<Number> {
  claim @is_listed_by(result)

  var numbers = if @older is some(older) { older.values.keys() } else { List<Number>() }
  for at, slot in @recent {
    invariant every number: Number {
      numbers.has(number) == (number < @first_recent + at and @has(number))
    }

    if slot is not none { numbers.push(@first_recent + at) }
  }

  numbers
}

pub fn Roster.add(edit self, take value: T) {
  claim never panics
  claim @next_number() == (old self).next_number() + 1
  claim identical(@get((old self).next_number()), some(old value))
  claim @changed_only((old self).next_number(), old self)

  @recent.push(value)
  @recent_left += 1
}

// Returns the value, or none if it had already gone.
pub fn Roster.remove(edit self, number: Number) -> T? {
  claim identical(result, (old self).get(number)) and @next_number() == (old self).next_number()
  claim not @has(number) and @changed_only(number, old self)

  if number < @first_recent {
    edit older = try @older
    return remove_and_shrink(edit older.values, edit older.most_values, number)
  }

  edit slot = try @recent.get(number - @first_recent)
  value = try slot.take()
  @recent_left -= 1

  // Waiting until seven eighths have gone keeps the cost for each value small and constant.
  if @recent.size > few_entries and @recent_left < @recent.size / 8 { @sweep() }
  value
}

// Moves the recent values to the map, and frees the list.
fn Roster.sweep(edit self) {
  claim @next_number() == (old self).next_number()
  claim every number: Number { identical(@get(number), (old self).get(number)) }

  count = @recent.size
  if @older is none { @older = Box.of(Older {}) }
  edit older = @older else never
  for at, slot in take replace(edit @recent, []) {
    older.values[@first_recent + at] = take slot else continue
  }

  @first_recent = counter.next(@first_recent, count)
  @recent_left = 0
}

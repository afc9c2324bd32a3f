// Values that are numbered in the order that they're added. No number is used twice, and memory
// follows the values that are left, in whatever order the others are removed.
//
// The recent ones are in a list, where finding one takes no hashing. Once that's mostly gaps, those
// still in it move to a map, and the list starts again.

import ./counter
import ./shrinking { few_entries, remove_and_shrink }

pub type Number = Int where it >= 0

type Older<T: Owned> { values: Map<Number, T> = Map(), most_values: Size = 0 }

pub type Roster<T: Owned> {
  recent: List<T?> = [],
  recent_left: Size = 0,         // How many of those aren't gaps.
  first_recent: Size = 0,        // The number of `recent[0]`.
  older: Box<Older<T>>? = none,  // It's boxed, since most rosters never need it.
} where recent_left <= recent.size
  claim @recent_left == @recent.count(slot => slot is not none)
  claim if @older is some(older) {
    every number, _ in older.values { number < @first_recent }
  }

pub spec fn Roster.has(self, number: Number) -> Bool { @get(number) is not none }

// Adds up an amount for each value that's left.
pub spec fn Roster.sum(self, amount: fn(T) -> Int) -> Int {
  range_list(0, @next_number()).sum(number => @amount_at(number, amount))
}

pub spec fn Roster.amount_at(self, number: Int, amount: fn(T) -> Int) -> Int {
  if 0 <= number < @next_number() and @get(number) is some(value) { amount(value) } else { 0 }
}

// Whether every value but one is as it was in `before`.
pub spec fn Roster.changed_only(self, number: Number, before: Roster<T>) -> Bool {
  every other: Number { other == number or identical(@get(other), before.get(other)) }
}

// Whether these are the numbers of the values that are left, each of them once.
pub spec fn Roster.is_listed_by(self, numbers: [Number]) -> Bool {
  are_distinct(numbers) and every number: Number { numbers.has(number) == @has(number) }
}

spec fn are_distinct(numbers: [Int]) -> Bool {
  every j in 0..numbers.size {
    every i in 0..j { numbers[i] != numbers[j] }
  }
}

pub fn Roster.new<T: Owned>() -> Roster<T> { Roster {} }

// The number that the next value will get, which is how many have ever been added.
pub fn Roster.next_number(self) -> Number { @first_recent + @recent.size }

// Returns the value with this number, to read or edit in place, unless it has been removed.
pub fn Roster.get(self, number: Number) -> edit T? {
  edit slot = @recent.get(number - @first_recent) else return @get_older(number)
  edit value = try slot
  value
}

fn Roster.get_older(self, number: Number) -> edit T? {
  edit older = try @older
  older.values.get(number)
}

// Returns the numbers of the values that are left, in no particular order.
pub fn Roster.numbers(self) -> List<Number> {
  claim @is_listed_by(result)

  var numbers = if @older is some(older) { older.values.keys() } else { List<Number>() }
  for at, slot in @recent {
    invariant every number: Number {
      numbers.has(number) == (number < @first_recent + at and @has(number))
    }

    if slot is not none { numbers.push(@first_recent + at) }
  }

  numbers
}

pub fn Roster.add(edit self, take value: T) {
  claim @next_number() == (old self).next_number() + 1
  claim identical(@get((old self).next_number()), some(old value))
  claim @changed_only((old self).next_number(), old self)

  @recent.push(value)
  @recent_left += 1
}

// Returns the value, or none if it had already gone.
pub fn Roster.remove(edit self, number: Number) -> T? {
  claim identical(result, (old self).get(number)) and @next_number() == (old self).next_number()
  claim not @has(number) and @changed_only(number, old self)

  if number < @first_recent {
    edit older = try @older
    return remove_and_shrink(edit older.values, edit older.most_values, number)
  }

  edit slot = try @recent.get(number - @first_recent)
  value = try slot.take()
  @recent_left -= 1

  // Waiting until seven eighths have gone keeps the cost for each value small and constant.
  if @recent.size > few_entries and @recent_left < @recent.size / 8 { @sweep() }
  value
}

// Moves the recent values to the map, and frees the list.
fn Roster.sweep(edit self) {
  claim @next_number() == (old self).next_number()
  claim every number: Number { identical(@get(number), (old self).get(number)) }

  count = @recent.size
  @recent_left = 0
  if @older is none { @older = Box.of(Older {}) }
  edit older = @older else never
  for at, slot in take replace(edit @recent, []) {
    older.values[@first_recent + at] = take slot else continue
  }

  @first_recent = counter.add(@first_recent, count)
}

// A change to one value changes a sum by just that value's amount.
pub proof fn Roster.sum_follows(self, number: Number, before: Roster<T>, amount: fn(T) -> Int) {
  require @changed_only(number, before)
  require @next_number() >= before.next_number()
  claim @sum(amount) - @amount_at(number, amount)
    == before.sum(amount) - before.amount_at(number, amount)

  numbers = range_list(0, @next_number())
  prove before.sum(amount) == numbers.sum(n => before.amount_at(n, amount))
  if number < @next_number() {
    sum_differs_at(numbers, number, n => @amount_at(n, amount), n => before.amount_at(n, amount))
  }
}

// A sum can leave out the numbers that have no value, and take the others in any order.
pub proof fn Roster.sum_by_numbers(self, numbers: [Number], amount: fn(T) -> Int) {
  require @is_listed_by(numbers)
  claim @sum(amount) == numbers.sum(number => @amount_at(number, amount))

  sum_in_range(numbers, @next_number(), n => @amount_at(n, amount))
}

proof fn sum_in_range(numbers: [Int], end: Int, f: fn(Int) -> Int) {
  require are_distinct(numbers) and every n in numbers { 0 <= n < end }
  claim numbers.sum(f) == range_list(0, end).sum(n => if numbers.has(n) { f(n) } else { 0 })

  if numbers.last() is some(last) {
    rest = numbers[..numbers.size - 1]
    sum_in_range(rest, end, f)
    sum_differs_at(
      range_list(0, end),
      last,
      n => if numbers.has(n) { f(n) } else { 0 },
      n => if rest.has(n) { f(n) } else { 0 },
    )
  }
}

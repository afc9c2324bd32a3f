// The one panic that the public calls' claims allow.

// Adds to a count. At 10 ns for each thing counted, it would take 22 years to reach the limit.
pub fn add(count: Size, more: Size) -> Size {
  claim result == count + more

  Size.of(count + more) else panic("no count passes 2^56")
}

pub fn next(count: Size) -> Size {
  claim result == count + 1

  add(count, 1)
}

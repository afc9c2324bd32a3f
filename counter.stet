// The one panic that the public calls' claims allow.

// Adds to a count. At 10 ns for each thing counted, it would take 22 years to reach the limit.
pub fn next(count: Size, more: Size = 1) -> Size {
  claim result == count + more

  Size.of(count + more) else panic("no count passes 2^56")
}

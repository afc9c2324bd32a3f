// The one panic that the public calls' claims allow.

// Adds one to a count. At 10 ns a step, it would take 22 years to reach the limit.
pub fn next(count: Size) -> Size {
  claim result == count + 1

  Size.of(count + 1) else panic("no count passes 2^56")
}

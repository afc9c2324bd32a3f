// The one panic that the public calls' claims allow.

// Importers' claims name `counter.next`, which allows only a panic that's written in this function.
// At 10 ns for each thing counted, it would take 22 years to reach the limit.
pub fn next(count: Size) -> Size {
  claim result == count + 1

  Size.of(count + 1) else panic("no count passes 2^56")
}

// A sum that doesn't fit has counted past the largest count, so it panics in `next`.
pub fn add(count: Size, more: Size) -> Size {
  claim result == count + more

  Size.of(count + more) else next(Size.largest())
}

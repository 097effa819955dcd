fn runs_of(mask: u64) -> List<(Size, Size)> {
  var runs = Runs(mask), found = List<(Size, Size)>()
  while runs.next() is some(run) { found.push(run) }
  found
}

expect runs_of(0) == []
expect runs_of(0b1110_0101) == [(0, 1), (2, 3), (5, 8)]
expect runs_of(u64.max_value() >> 1) == [(0, 63)]

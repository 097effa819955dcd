// The sieve's patterns of three rows agree with the table of shapes.
part of figures

// Until a group is garbled, its shape depends only on its last three rows.
table shape_by_last(third_last: Class, second_last: Class, last: Class) -> Shape {
  _      | _                | :space                     => :empty
  _      | _                | :digit                     => :number
  _      | :space           | :opener or :dash           => :opened
  :space | :opener or :dash | :opener or :dash or :point => :two_signs
  _      | :space or :digit | :point                     => :joined
  _      | :digit           | :joiner or :dash           => :joined
  _      | :space or :digit | _                          => :one_mark
  _      | _                | _                          => :two_marks
}

spec fn patterns_match(a: Class, b: Class, c: Class, wanted: u8) -> Bool {
  (pattern_bits[0][Int(a)] & pattern_bits[1][Int(b)] & pattern_bits[2][Int(c)] & wanted) != 0
}

// In a group that follows a space or a shift, the first garbling ends at the row that garbles it.
pub proof fn sieve_finds_garbling(
  figures: Figures,
  table: CodeTable,
  rows: [u8],
  start: Int,
  at: Int,
) {
  require 1 <= start <= at < rows.size
  require figures.sieve_class(table, rows[start - 1]) is :space
  require every row in start..=at {
    not is_shift(table, rows[row]) and figures.class(rows[row]) is not :silent | :space
  }

  require figures.shape(rows, start, at) is not :garbled

  spec a = figures.sieve_class(table, rows[max(at - 2, 0)])
  spec b = figures.sieve_class(table, rows[at - 1])
  spec c = figures.class(rows[at])
  spec shape = figures.shape(rows, start, at + 1)
  claim shape is :garbled or shape == shape_by_last(a, b, c)
  claim if at == start { shape is not :garbled }
  claim if at >= 2 and a is not :silent {
    figures.has_garbling(table, rows, at - 2) == (shape is :garbled)
  }

  if at > start { sieve_finds_garbling(figures, table, rows, start, at - 1) }
}

// Without a digit, it takes three marks to garble a group.
pub proof fn two_marks_are_plausible(figures: Figures, rows: [u8], start: Int, end: Int) {
  require 0 <= start <= end <= rows.size

  spec count = rows[start..end].count(row => figures.class(row) is not :silent)
  claim if every at in start..end { figures.class(rows[at]) is not :digit } {
    count >= match figures.shape(rows, start, end) {
      :empty => 0
      :opened | :joined | :one_mark => 1
      :two_signs | :two_marks => 2
      :number | :garbled => 3
    }
  }

  if start < end { two_marks_are_plausible(figures, rows, start, end - 1) }
}

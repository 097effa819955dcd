import ./fixtures { punch, table_of }
import ./plain_score
import ./tape { rows_equal_to }

const ita2 = Figures(table_of(:ita2))

fn is_garbled(rows: [u8]) -> Bool { ita2.group_from(rows, 0).is_garbled }

test "numbers and punctuation are plausible" {
  group = each("", "1943", "£12/6", "(3.5),", "-40", "1,000", "12:30.", "1939-45", "5%", ".", ").")
  expect not is_garbled(punch(group))
}

test "a number may have two signs before it, and the second may be a point" {
  expect not is_garbled(punch(each("-£59", "(£599)", "(-5)", ".35", "£.35")))
  expect is_garbled(punch(each("..35", ".-35", "/35", "(,35", "(-£35)", "-£.35", "£5-£9")))
}

test "most words aren't plausible, when they're read in figures" {
  expect is_garbled(punch(each("THE", "AND", "NOT", "STATION", "SMITH")))
  expect not is_garbled(punch(each("TO", "HER", "TRAIN")))  // These are 59, £34 and 54-8,
}

test "a group ends at a space or a line's end" {
  expect ita2.group_from(punch("1_2 5£3"), 0) == Group { end: 4, is_garbled: false }
  expect ita2.group_from(punch("1 5£3\r\n"), 3) == Group { end: 6, is_garbled: true }
}

test "every short group agrees with the plain rule" {
  rows: [u8; 7] = [1, 15, 28, 12, 3, 25, 0]  // One of each kind: 3 ( . , - ? and a blank.
  for number in 0..7.pow(5) {
    group = List.filled_by(5, place => rows[number / 7.pow(place) % 7])
    expect is_garbled(group)
      == not plain_score.is_plausible(plain_score.text_in(group, :figures, table_of(:ita2)))
  }
}

test "the sieve finds just the short groups that are garbled or have a silent row" {
  sieve = Sieve(ita2, table_of(:ita2))
  rows: [u8; 8] = [1, 15, 28, 12, 3, 25, 0, 4]  // The same, and a space.
  for number in 0..8.pow(5) {
    passage = List.filled_by(5, place => rows[number / 8.pow(place) % 8])
    tape = Tape(concat([[27], passage, [31]]))
    boundaries = rows_equal_to(tape.block(0), 4) | 1
    is_suspect = (sieve.garbling(tape, 0, boundaries) & 0b11_1111) != 0
    expect is_suspect == (passage.has(0) or passage.split(4).any(group => is_garbled(group)))
  }
}

import ./code
import ./fixtures { ita2_text, punch, table_of }

fn look_up(word: Str, list: Str) -> Lookup { WordList(list, table_of(:ita2)).look_up(punch(word)) }

test "only a whole word is listed, in either case" {
  expect look_up("TRAIN", "the\r\nTrain") == :listed(5)
  expect look_up(each("TRAI", "RAIN", "TRAINS", "THE TRAIN"), "the\r\nTrain") == :unlisted
}

test "silent rows aren't letters" {
  expect look_up("_TR_AIN]", "train") == :listed(5)
  expect look_up(each("", "__"), "train") == :no_letters
}

test "punctuation divides the list's words, and a foreign letter doesn't" {
  expect look_up("DON", "don't") == :listed(3) and look_up("T", "don't") == :listed(1)
  expect look_up(each("CAF", "CAFS", "S"), "cafés") == :unlisted
  expect WordList("12 é", table_of(:ita2)).is_empty()
}

test "a table's letters needn't be English, or on one row only" {
  table = code.parse(ita2_text().replace("Q 1", "Ø 1").replace("X /", "l /"))
  expect WordList("øl", table).look_up(punch(each("QL", "QX"))) == :listed(2)
}

type Initial = a | b | c

fn spelled(word: [Initial]) -> Text { word.map(letter => letter.name.upper_ascii()).join("") }

test "agrees with a plain list" (words: List<List<Initial>>, word: List<Initial>) {
  list = words.map(each_word => spelled(each_word)).join("\n")
  for wanted in words + [word] {
    expected: Lookup = if wanted.is_empty() {
      :no_letters
    } else if words.has(wanted) {
      :listed(wanted.size)
    } else {
      :unlisted
    }

    expect look_up(spelled(wanted), list) == expected
  }
}

test "a long word is listed only if it's whole, wherever its pieces end" {
  alphabet = "QWERTYUIOPASDFGHJKLZXCVBNM"
  size = each(1..26)
  words = WordList("{alphabet[..size]} é {alphabet[1..]}", table_of(:ita2))
  for end in 1..=26 {
    expect words.has(punch(alphabet) + List.filled(spelling_padding, u8(255)), end) == (end == size)
    expect (words.look_up(punch(alphabet[..end])) == :listed(end)) == (end == size)
  }
}

test "the start of one long word and the end of another aren't a word" {
  list = "ABCDEFGHIJKLMN BBCDEFGHIJKLOP"
  expect look_up(each("ABCDEFGHIJKLMN", "BBCDEFGHIJKLOP"), list) == :listed(14)
  expect look_up(each("ABCDEFGHIJKLOP", "BBCDEFGHIJKLMN", "MN"), list) == :unlisted
}

import sim
import ./code
import ./fixtures { ita2_text, punch, table_of }

fn list_of(text: Str, table: CodeTable) -> WordList { WordList([Spelling(text, table)], table) }

fn look_up(word: Str, list: Str) -> Lookup { list_of(list, table_of(:ita2)).look_up(punch(word)) }

test "only a whole word is listed, in either case" {
  expect look_up("TRAIN", "the\r\nTrain") == :listed(5)
  expect look_up(each("TRAI", "RAIN", "TRAINS", "THE TRAIN"), "the\r\nTrain") == :unlisted
}

test "nothing runs from the end of one list into the next" {
  table = table_of(:ita2)
  size = each(3, 63, 64, 65)
  lists = ["{" ".repeat(size - 3)}the", each("re", "\u{301} re")].map(text => Spelling(text, table))
  words = WordList(lists, table)
  expect words.look_up(punch("THE")) == :listed(3) and words.look_up(punch("RE")) == :listed(2)
  expect words.look_up(punch("THERE")) == :unlisted
}

test "silent rows aren't letters" {
  expect look_up("_TR_AIN]", "train") == :listed(5)
  expect look_up(each("", "__"), "train") == :no_letters
}

test "punctuation divides the list's words, and a foreign letter doesn't" {
  expect look_up("DON", "don't") == :listed(3) and look_up("T", "don't") == :listed(1)
  expect look_up(each("CAF", "CAFS", "S"), "cafés") == :unlisted
  expect not Spelling("12 é", table_of(:ita2)).has_words()
}

test "a table's letters needn't be English, or on one row only" {
  table = code.parse(ita2_text().replace("Q 1", "Ø 1").replace("X /", "l /"))
  expect list_of("øl", table).look_up(punch(each("QL", "QX"))) == :listed(2)
}

test "an accent that has a row of its own divides the list's words, as it does a tape's" {
  table = code.parse(ita2_text().replace("X /", "\u{301} /"))
  expect list_of("aq\u{301}ua", table).look_up(punch(each("AQ", "UA"))) == :listed(2)
}

type Initial = a | b | c

fn spelled(word: [Initial]) -> Text { word.map(letter => letter.name.upper_ascii()).join("") }

test "agrees with a plain list" (words: List<List<Initial>>, word: List<Initial>) {
  list = words.map(each_word => spelled(each_word)).join("\n")
  for wanted in words + [word] {
    expected: Lookup = if wanted.is_empty() {
      :no_letters
    } else if words.has(wanted) {
      :listed(wanted.size)
    } else {
      :unlisted
    }

    expect look_up(spelled(wanted), list) == expected
  }
}

test "a long word is listed only if it's whole, wherever its pieces end" {
  alphabet = "QWERTYUIOPASDFGHJKLZXCVBNM"
  size = each(1..26)
  words = list_of("{alphabet[..size]} é {alphabet[1..]}", table_of(:ita2))
  for end in 1..=26 {
    expect words.has(punch(alphabet) + List.filled(spelling_padding, u8(255)), end) == (end == size)
    expect (words.look_up(punch(alphabet[..end])) == :listed(end)) == (end == size)
  }
}

test "the start of one long word and the end of another aren't a word" {
  list = "ABCDEFGHIJKLMN BBCDEFGHIJKLOP"
  expect look_up(each("ABCDEFGHIJKLMN", "BBCDEFGHIJKLOP"), list) == :listed(14)
  expect look_up(each("ABCDEFGHIJKLOP", "BBCDEFGHIJKLMN", "MN"), list) == :unlisted
}

// Each line has one letter, in the ways that a file may encode it. They're written out by hand, so
// that the test doesn't rest on the program's idea of which are the same. A table can have any
// letter but the last, which has no form as one character.
const encodings: List<List<Text>> = [
  ["E", "e"],
  ["É", "é", "E\u{301}", "e\u{301}"],
  ["Ệ", "ệ", "e\u{323}\u{302}", "E\u{302}\u{323}", "ê\u{323}"],
  ["Å", "å", "a\u{30a}", "\u{212b}"],
  ["Й", "й", "и\u{306}"],
  ["Σ", "σ", "ς"],
  ["ẞ", "ß"],
  ["Й\u{301}", "и\u{306}\u{301}"],
]

const invisibles = ["", "", "", "\u{ad}", "\u{200c}", "\u{200e}", "\u{2060}"]
const dividers = [" ", "\n", "\r\n", "'", "’", "-", "\u{a0}", "\u{200b}", "\u{feff}"]

type Encoded = Int where 0 <= it < 8
type ShortWord = List<Encoded> where 1 <= it.size <= 6

test "a list has just the words that a reader sees in it" (words: List<ShortWord>, lacks: Encoded) {
  // The letter numbered n is on row n + 1, and no other row prints a letter.
  var lines = "00000 BLANK\n11110 FIGS\n11111 LTRS\n", alphabet = List<Int>()
  for letter in 0..29 {
    is_in_table = letter < encodings.size - 1 and letter != lacks
    meaning = if is_in_table { sim.one_of(encodings[letter]) } else { "?" }
    lines.add("{code.holes(u8(letter + 1))} {meaning}\n")
    if is_in_table { alphabet.push(letter) }
  }

  var text = ""
  for word in words {
    for letter in word {
      text.add("{sim.one_of(encodings[letter])}{sim.one_of(invisibles)}")
    }

    text.add(sim.one_of(dividers))
  }

  table = code.parse(lines)
  list = list_of(text, table)
  spellable = words.filter(word => word.all(letter => alphabet.has(letter)))
  expect Spelling(text, table).has_words() != spellable.is_empty()

  // Each part of a word is tried, and so is each letter by itself.
  for word in words + [[0, 1, 2, 3], [4, 5, 6]] {
    for start in 0..word.size {
      for end in start + 1..=word.size {
        found = list.look_up(word[start..end].map(letter => u8(letter + 1)))
        expect (found is :listed(_)) == spellable.any(listed => listed == word[start..end])
      }
    }
  }
}

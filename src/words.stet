// The volunteers' word list, kept as a trie that is walked by a tape's rows.
import unicode
import ./code { CodeTable, blank_row, max_row }

pub type WordList {
  roles: [Role; 256],  // What each byte is, when it's read in letters.
  nodes: List<Node>,   // The first is the root.
}

// A letter has the number of the first row that prints it, in either case.
type Letter = u8 where it <= max_row
type Role = letter(Letter) | silent | separator

// No node has the root as a child, so 0 means that there's none.
type Node { children: [u32; 32] = [0; 32], ends_word: Bool = false }

// Each run of letters in the text is a word, so "don't" lists DON and T, as a tape would spell it.
// A word with a letter that the table lacks can't be on a tape, and is left out.
pub fn WordList.new(text: Str, table: CodeTable) -> WordList {
  var roles = [Role.separator; 256], letters = Map<Text, Letter>()
  for row in blank_row..=max_row {
    glyph = table.glyph(row, :letters)
    roles[row] = match glyph.kind {
      :letter => :letter(letters.get_or_insert(unicode.upper(glyph.text), row))
      :silent => :silent
      :digit | :mark | :space => :separator
    }
  }

  var list = WordList { roles, nodes: [Node {}] }
  var word = List<Letter>(), can_be_punched = true
  for char in "{text}\n".chars {
    if not unicode.is_letter(char) {
      if can_be_punched and not word.is_empty() { list.add(word) }
      word.clear()
      can_be_punched = true
    } else if letters.get(unicode.upper("{char}")) is some(letter) {
      word.push(letter)
    } else {
      can_be_punched = false
    }
  }

  list
}

fn WordList.add(edit self, word: [Letter]) {
  var node: Size = 0
  for letter in word {
    if @nodes[node].children[letter] == 0 {
      @nodes[node].children[letter] = u32(@nodes.size)
      @nodes.push(Node {})
    }

    node = @nodes[node].children[letter]
  }

  @nodes[node].ends_word = true
}

pub fn WordList.is_empty(self) -> Bool { @nodes.size == 1 }

// Returns the first row from `start` on that can't be part of a word, or else the number of rows.
pub fn WordList.word_end(self, rows: [u8], start: Size) -> Size {
  require start <= rows.size
  claim start <= result <= rows.size

  for at in start..rows.size {
    if @roles[rows[at]] is :separator { return at }
  }

  rows.size
}

pub type Lookup = listed(letter_count: Size) | unlisted | no_letters

// Reads the rows in letters, as one word. Silent rows are passed over.
pub fn WordList.look_up(self, rows: [u8]) -> Lookup {
  var node: Size = 0, letter_count: Size = 0
  for row in rows {
    match @roles[row] {
      :silent => {}
      :separator => return :unlisted
      :letter(letter) => {
        node = @nodes[node].children[letter]
        if node == 0 { return :unlisted }
        letter_count += 1
      }
    }
  }

  if letter_count == 0 { return :no_letters }
  if @nodes[node].ends_word { :listed(letter_count) } else { :unlisted }
}

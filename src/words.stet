// The volunteers' word list, kept as a set of numbers that are made from a tape's rows.
//
// A word's *key* has five bits for each letter, with the first letter lowest. A long word is cut
// into pieces, and each later piece's key also has the slot of the piece before it. Only the last
// piece has room to spare, even if that leaves it empty, so the start of a word is never a word.
part proofs/words

import masks
import unicode
import ./code { CodeTable, blank_row, max_row }
import ./key_set { KeySet }

pub type WordList {
  roles: [Role; 256],  // What each byte is, when it's read in letters.
  keys: KeySet,
}

// A letter has the number of the first row that prints it, in either case. That's never blank.
type Letter = u8 where blank_row < it <= max_row
type Role = letter(Letter) | silent | separator

const letter_bits = 5
const first_piece_size = 12
const later_piece_size = 5
pub const spelling_padding = first_piece_size

// The key of a later piece, before its letters are put in. No first piece has the top bit. The slot
// has 38 bits, which is enough for a set of two terabytes.
fn key_after(slot: Size) -> u64 {
  claim result != 0

  (u64(1) << 63) | (u64(slot) <<% (later_piece_size * letter_bits))
}

// Returns the key of the first `count` letters. It packs all twelve at once, and drops the extra.
inline fn key_of(letters: [u8], count: Size) -> u64 {
  require letters.size == first_piece_size, count <= first_piece_size
  claim result == key_by_letters(letters, 0, count) by {
    cases count
    unfold key_by_letters(letters, 0, count) 13
  }

  claim if count > 0 and (letters[0] & 31) != 0 { result != 0 }

  key = packed(letters.load_le64(0)) | (packed(u64(letters.load_le32(8))) <<% 40)
  key & ((u64(1) << (count * letter_bits)) - 1)
}

inline fn first_key(spelling: [u8], size: Size) -> u64 {
  key_of(spelling[..first_piece_size], min(size, first_piece_size))
}

// Packs the low five bits of each byte together.
inline fn packed(bytes: u64) -> u64 {
  pairs = (bytes & 0x001f_001f_001f_001f) | ((bytes >> 3) & 0x03e0_03e0_03e0_03e0)
  fours = (pairs & 0x0000_03ff_0000_03ff) | ((pairs >> 6) & 0x000f_fc00_000f_fc00)
  (fours & 0xf_ffff) | ((fours >> 32) <<% 20)
}

// A word is listed if it's in any of the lists, which were spelled with the same table.
pub fn WordList.new(lists: [Spelling], table: CodeTable) -> WordList {
  WordList { roles: Alphabet(table).roles, keys: keys_of(lists) }
}

// One list, in a table's letters.
pub type Spelling { bytes: List<u8>, key_count: Size }

// Each run of letters in the text is a word, so "don't" lists DON and T, as a tape would spell it.
// A word with a letter that the table lacks can't be on a tape, and is left out.
pub fn Spelling.new(take text: Text, table: CodeTable) -> Spelling {
  bytes = spell(as_seen(text), Alphabet(table))
  key_count = count_keys(bytes)
  Spelling { bytes, key_count }
}

pub fn Spelling.has_words(self) -> Bool { @key_count > 0 }

// What the table prints in letters. Each letter is found by its `capital`.
type Alphabet { roles: [Role; 256], letters: Map<Text, Letter> = Map(), marks: Set<Text> = Set() }

fn Alphabet.new(table: CodeTable) -> Alphabet {
  var alphabet = Alphabet { roles: [Role.separator; 256] }
  for row in blank_row..=max_row {
    glyph = table.glyph(row, :letters)
    if glyph.kind is :mark { alphabet.marks.add(glyph.text) }
    alphabet.roles[row] = match glyph.kind {
      :letter => :letter(alphabet.letters.get_or_insert(capital(glyph.text), row))
      :silent => :silent
      :digit | :mark | :space => :separator
    }
  }

  alphabet
}

// This is the same for a letter in either case, however it's encoded. Folding pairs ẞ with ß.
fn capital(letter: Str) -> Text { unicode.upper(unicode.fold_simple(unicode.nfc(letter))) }

// Returns the text as a reader sees it, with each accent joined to its letter if Unicode has one
// character for the two, and without soft hyphens and the like.
fn as_seen(take text: Text) -> Text {
  if text.is_ascii() { return text }
  unicode.nfc(unicode.split_where(text, is_hidden_in_word).join(""))
}

// A zero-width space divides two words, and so does the byte-order mark where two files were
// joined.
fn is_hidden_in_word(char: Char) -> Bool {
  unicode.is_default_ignorable(char) and char is not '\u{200b}' | '\u{feff}'
}

// A spelling has a byte for each character, which is a Letter or one of these.
const not_a_letter: u8 = 0
const foreign_letter: u8 = 255

// Spells the text in its own memory, and pads it so that 64 bytes can be read from any letter.
fn spell(take text: Text, alphabet: Alphabet) -> List<u8> {
  ascii = List.filled_by(128, byte => alphabet.spell(Char(u8(byte))))
  var others = Map<Char, u8>(), bytes = text.into_bytes(), at: Size = 0, size: Size = 0
  while at < bytes.size {
    if bytes[at] < 128 {
      bytes[size] = ascii[bytes[at]]
      at += 1
    } else {
      (char, char_size) = bytes.decode_char(at) else panic("the rest of the text is still UTF-8")
      bytes[size] = others.get_or_insert_by(char, () => alphabet.spell(char))
      at += char_size
    }

    size += 1
  }

  bytes.truncate(size)
  bytes.reserve_exact(64)
  bytes.grow_by(64, not_a_letter)
  bytes
}

fn Alphabet.spell(self, char: Char) -> u8 {
  if unicode.is_letter(char) { return @letters.get(capital("{char}")) else foreign_letter }

  // An accent that's still apart makes its letter a foreign one. But if it has a row of its own, it
  // divides words on a tape, as any mark does.
  is_accent = unicode.category(char) is :nonspacing_mark | :spacing_mark | :enclosing_mark
  if is_accent and not @marks.has("{char}") { foreign_letter } else { not_a_letter }
}

simd fn count_keys(spelling: [u8]) -> Size {
  var key_count: Size = 0
  each_batch(
    spelling,
    words => for (_, size) in words {
      key_count += 1 + max(size - first_piece_size + later_piece_size, 0) / later_piece_size
    },
  )

  key_count
}

fn keys_of(lists: [Spelling]) -> KeySet {
  var keys = KeySet(lists.sum(list => list.key_count))
  for list in lists { add_keys(list.bytes, edit keys) }
  keys
}

simd fn add_keys(spelling: [u8], edit keys: KeySet) {
  each_batch(spelling, words => {
    for (start, size) in words { keys.prefetch(first_key(spelling[start..], size)) }

    for (start, size) in words {
      var at = start, room: Size = first_piece_size, key: u64 = 0
      loop {
        count = min(start + size - at, room)
        slot = keys.add(key | key_of(spelling[at..at + first_piece_size], count))
        if count < room { break }
        (at, room, key) = (at + count, later_piece_size, key_after(slot))
      }
    }
  })
}

// Visits the start and size of each word that has no foreign letter, a few dozen words at a time.
inline fn each_batch(spelling: [u8], visit: fn([(Size, Size)])) {
  has_foreign = spelling.has(foreign_letter)
  var batch = List<(Size, Size)>(), start: Size = 0
  for at in 0..spelling.size - 63 by 64 {
    var ends = masks.bitmask_x64(k => spelling[at + k] == not_a_letter)
    while ends != 0 {
      end = at + masks.first_set_bit(ends)
      ends = masks.clear_first_set_bit(ends)
      if end > start and not (has_foreign and spelling[start..end].has(foreign_letter)) {
        batch.push((start, end - start))
      }

      start = end + 1
    }

    if batch.size >= 32 or at + 128 > spelling.size {
      visit(batch)
      batch.clear()
    }
  }
}

// Returns the first row from `start` on that can't be part of a word, or else the number of rows.
pub fn WordList.word_end(self, rows: [u8], start: Size) -> Size {
  require start <= rows.size
  claim start <= result <= rows.size
  claim every at in start..result { not @is_separator(rows[at]) }
  claim result == rows.size or @is_separator(rows[result])

  for at in start..rows.size {
    if @roles[rows[at]] is :separator { return at }
  }

  rows.size
}

pub fn WordList.is_separator(self, row: u8) -> Bool { @roles[row] is :separator }

// The rows' letters. Silent rows have none.
pub spec fn WordList.letters_in(self, rows: [u8]) -> [u8] {
  claim result.size <= rows.size

  last = rows.last() else return []
  earlier = @letters_in(rows[..rows.size - 1])
  if @letter(last) is some(letter) { earlier + [letter] } else { earlier }
}

// Does the set have every piece of this word?
pub spec fn WordList.lists(self, letters: [u8]) -> Bool {
  @last_piece(letters) is some(piece) and @slot_of(piece.key) is not none
}

// The row's number as a letter, if it is one.
pub fn WordList.letter(self, row: u8) -> u8? {
  if @roles[row] is :letter(letter) { letter } else { none }
}

// Is the word of `size` letters listed? `spelling` has a byte for each, whose low five bits are
// that letter's number, and then `spelling_padding` more.
pub inline fn WordList.has(self, spelling: [u8], size: Size) -> Bool {
  require size > 0, size + spelling_padding <= spelling.size
  proved require (spelling[0] & 31) != 0
  spec letters = spelling[..size].map(byte => byte & 31)
  claim result == @lists(letters)
  claim never panics

  var key = first_key(spelling, size), end = first_piece_size
  spec var start = 0, base: u64 = 0
  proof same_key(spelling[..first_piece_size], 0, letters, 0, min(size, first_piece_size))
  while end <= size {
    invariant key == (base | key_by_letters(letters, start, min(size, end) - start))

    proof whole_piece(self, letters, start, end - start, base, end - start)
    proof if @slot_of(key) is none { dead_end(self, letters, end) }
    slot = @keys.find(key) else return false
    spec start = end
    spec base = key_after(slot)
    proof same_key(
      spelling[end..end + first_piece_size],
      0,
      letters,
      end,
      min(size - end, later_piece_size),
    )
    key = key_after(slot)
      | key_of(spelling[end..end + first_piece_size], min(size - end, later_piece_size))
    end += later_piece_size
  }

  proof whole_piece(self, letters, start, size - start, base, end - start)
  @keys.has(key)
}

// Starts to fetch what `has` will need. A large list is seldom in the processor's cache.
pub inline fn WordList.prefetch(self, spelling: [u8], size: Size) {
  @keys.prefetch(first_key(spelling, size))
}

pub type Lookup = listed(letter_count: Size) | unlisted | no_letters

// Reads the rows in letters, as one word. Silent rows are passed over. It stops at the first piece
// that no word has, since the search asks about every ending of a long run of figures.
pub fn WordList.look_up(self, rows: [u8]) -> Lookup {
  spec letters = @letters_in(rows)
  claim never panics
  claim if result is :listed(letter_count) { letter_count <= rows.size }
  claim if every row in rows { not @is_separator(row) } {
    match result {
      :no_letters => letters.size == 0
      :listed(letter_count) => letter_count == letters.size > 0 and @lists(letters)
      :unlisted => letters.size > 0 and not @lists(letters)
    }
  }

  var key: u64 = 0, count: Size = 0, room: Size = first_piece_size, letter_count: Size = 0
  for at, row in rows {
    invariant letter_count == @letters_in(rows[..at]).size
    invariant @last_piece(@letters_in(rows[..at])) == Piece { key, count, room }
    invariant count < room <= first_piece_size and letter_count <= at
    invariant letter_count == 0 or key != 0

    match @roles[row] {
      :silent => {}
      :separator => return :unlisted
      :letter(letter) => {
        key |= u64(letter) << (count * letter_bits)
        count += 1
        letter_count += 1
        prove @letters_in(rows[..at + 1]) == @letters_in(rows[..at]) + [letter]
        if count == room {
          proof if @slot_of(key) is none { dead_end_in_rows(self, rows, at + 1) }
          slot = @keys.find(key) else return :unlisted
          (key, count, room) = (key_after(slot), 0, later_piece_size)
        }
      }
    }
  }

  if letter_count == 0 { return :no_letters }
  if @keys.has(key) { :listed(letter_count) } else { :unlisted }
}

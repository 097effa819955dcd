// Both ways of looking a word up go through the pieces that a letter at a time would.
part of words

// Where some letters lead: the key so far of the last piece, which has `count` of its `room`.
spec data Piece { key: u64, count: Int, room: Int }

spec fn WordList.slot_of(self, key: u64) -> Size? {
  if key == 0 { none } else { @keys.find(key) }
}

spec fn with_letter(key: u64, count: Int, letter: u8) -> u64 {
  if 0 <= count < first_piece_size {
    key | (u64(letter & 31) <<% (count * letter_bits))
  } else {
    key
  }
}

// Returns none once the letters have filled a piece that no word has.
spec fn WordList.last_piece(self, letters: [u8]) -> Piece? {
  if letters.size == 0 { return Piece { key: 0, count: 0, room: first_piece_size } }
  piece = try @last_piece(letters[..letters.size - 1])
  key = with_letter(piece.key, piece.count, letters[letters.size - 1])
  if piece.count + 1 < piece.room {
    return Piece { key, count: piece.count + 1, room: piece.room }
  }

  Piece { key: key_after(try @slot_of(key)), count: 0, room: later_piece_size }
}

proof fn dead_end(words: WordList, letters: [u8], size: Int) {
  require 0 <= size <= letters.size, words.last_piece(letters[..size]) is none
  claim words.last_piece(letters) is none
}

proof fn dead_end_in_rows(words: WordList, rows: [u8], size: Int) {
  require 0 <= size <= rows.size, words.last_piece(words.letters_in(rows[..size])) is none
  claim words.last_piece(words.letters_in(rows)) is none
}

// The key of `count` letters from `start` on, added one at a time.
spec fn key_by_letters(letters: [u8], start: Int, count: Int) -> u64 {
  if count <= 0 or start < 0 or start + count > letters.size { return 0 }
  with_letter(key_by_letters(letters, start, count - 1), count - 1, letters[start + count - 1])
}

// A piece that starts at `start`, with `base` as its key, takes the next `count` letters at once.
proof fn whole_piece(words: WordList, letters: [u8], start: Int, count: Int, base: u64, room: Int) {
  require 0 <= start, 0 <= count <= room, 0 < room, start + count <= letters.size
  require words.last_piece(letters[..start]) == Piece { key: base, count: 0, room }

  spec key = base | key_by_letters(letters, start, count)
  claim words.last_piece(letters[..start + count])
    == if count < room {
      some(Piece { key, count, room })
    } else if words.slot_of(key) is some(slot) {
      some(Piece { key: key_after(slot), count: 0, room: later_piece_size })
    } else {
      none
    }

  if count > 0 {
    whole_piece(words, letters, start, count - 1, base, room)
    earlier = key_by_letters(letters, start, count - 1)
    letter = letters[start + count - 1]
    prove with_letter(base | earlier, count - 1, letter)
      == (base | with_letter(earlier, count - 1, letter))
    prove letters[..start + count][..start + count - 1] == letters[..start + count - 1]
    unfold words.last_piece(letters[..start + count])
  }
}

proof fn same_key(a: [u8], a_start: Int, b: [u8], b_start: Int, count: Int) {
  require 0 <= a_start,
    0 <= b_start,
    0 <= count,
    a_start + count <= a.size,
    b_start + count <= b.size
  require every k in 0..count { (a[a_start + k] & 31) == (b[b_start + k] & 31) }
  claim key_by_letters(a, a_start, count) == key_by_letters(b, b_start, count)
}

import sim
import ./code
import ./fixtures {
  Dialect, Phrase, Repeats, messages_of, passage_of, punch, scorer_of, table_of, word_list,
}
import ./plain
import ./plain_score { PlainScorer }

const ita2 = table_of(:ita2)
const proposer = Proposer(scorer_of(word_list, ita2), ita2)

fn in_message(tape: Tape, message: Message, min_score: MinScore = 2) -> List<Proposal> {
  var passages = List<Span>()
  proposer.find_passages(tape, message, edit passages)
  passages.filter_map(passage => proposer.for_passage(tape, message.span, passage, min_score))
}

fn proposals_for(rows: [u8], min_score: MinScore = 2) -> List<Proposal> {
  messages_of(rows, ita2).flat_map(message => in_message(Tape(rows), message, min_score))
}

// The proposal for a tape that's a figures shift and then one passage, in any code.
fn only_proposal(rows: [u8], table: CodeTable, words: Str, min_score: MinScore = 2) -> Proposal? {
  tape = Tape(rows)
  Proposer(scorer_of(words, table), table)
    .for_passage(tape, tape.whole(), Span { start: 1, end: tape.size }, min_score)
}

fn with_shift(rows: [u8], before: Size) -> List<u8> {
  concat([rows[..before], [ita2.letters_shift], rows[before..]])
}

test "a shift that's cut out is put back at the same row, wherever the blocks fall" {
  for padding in 0..130 {
    sound = punch("E".repeat(padding) + " 1200 THE COACH 3")
    lost_at = padding + 7
    var damaged = copy sound
    expect damaged.remove(lost_at) == ita2.letters_shift

    expect proposals_for(sound) == []
    expect proposals_for(damaged).map(proposal => proposal.place) == [lost_at]
  }
}

test "each passage gets its own proposal" {
  expect proposals_for(punch("1 ^THE 2 HERE 3 ^COACH")) == [
    Proposal { passage: Span { start: 1, end: 7 }, place: 3, literal_score: -2, proposed_score: 3 },
    Proposal {
      passage: Span { start: 17, end: 24 },
      place: 19,
      literal_score: -2,
      proposed_score: 5,
    },
  ]
}

test "garbled figures are left alone if they spell too little" {
  typed = each("1+2=3", "12 ^SMITH", "1==-", "[^THE SMITH SMITH")
  silent = each("", "_ ")  // A blank row sends the passage to the search by rows.
  expect proposals_for(punch(typed + silent)) == []
}

test "a shift is proposed up to the limit that its letters just reach" {
  (typed, letters_score) = each(
    ("40 ^COACH", 5),
    ("40 ^SMITH COACH", 3),  // COACH alone would reach 5, but no other row is tried.
    ("40 ^TO SMITH", 0),
    ("40 ^THE SMITH SMITH", -1),
    ("40 ^TO SMITH SMITH", -2),
  )
  rows = punch(typed + each("", "_ "))
  for min_score in -99..=99 {
    expect proposals_for(rows, min_score).map(proposal => proposal.place)
      == if letters_score >= min_score { [4] } else { [] }
  }
}

test "no limit is low enough for a shift that doesn't improve the score" {
  rows = punch(each("40 ^SMITH", "40 ^SMITH SMITH", "1+2=3") + each("", "_ "))
  expect proposals_for(rows, each(-2, -4, -99)) == []
}

test "a passage stays inside its message" {
  rows = punch("1 ^THE___COACH")
  tape = Tape(rows)
  found = messages_of(rows, ita2, 3)
  expect in_message(tape, found[0]).map(proposal => proposal.passage) == [Span { start: 1, end: 6 }]
  expect in_message(tape, found[1]).map(proposal => proposal.place) == [9]
}

test "splicing in a proposed shift changes that row first, and improves the score" (
  passages: List<(Bool, List<Phrase>)>,
) {
  min_score = each(2, -99)
  rows = passages.flat_map(((is_in_figures, phrases)) => {
    punch(if is_in_figures { "[" } else { "]" }) + passage_of(phrases)
  })

  plain_scorer = PlainScorer(word_list, ita2)
  literal = plain.row_texts(rows, ita2)
  for proposal in proposals_for(rows, min_score) {
    Span { start, end } = proposal.passage
    var spliced = plain.row_texts(with_shift(rows, proposal.place), ita2)
    spliced.remove(proposal.place)
    expect spliced[..proposal.place] == literal[..proposal.place]
      and spliced[end..] == literal[end..]
    expect spliced[proposal.place] != literal[proposal.place]

    expect plain_scorer.passage(rows[start..end], proposal.place - start)
      > plain_scorer.in_figures(rows[start..end])
  }
}

test "a table of numbers never gets a proposal" (numbers: List<(u8, u16)>) {
  text = numbers.map(((small, large)) => "{small} £{large}.{small}, (59)\r\n").join("")
  expect proposals_for(punch(text), each(2, -99)) == []
}

// A number as someone might write it, with any of the signs, joiners and marks that it can have.
fn any_number() -> Text {
  signs = ["", "(", "£", "$", "+", "-"]
  var number = "{sim.one_of(signs)}{sim.one_of([".", sim.one_of(signs)])}{Sim.below(1000)}"
  for _ in 0..Sim.below(3) {
    number.add("{sim.one_of([".", ",", ":", "/", "-"])}{Sim.below(100)}")
  }

  for _ in 0..Sim.below(3) { number.add(sim.one_of([")", ".", ",", "%", "-", "/", "?"])) }
  number
}

test "no number gets a proposal, even if every ending of it spells a listed word" (size: u8) {
  table = code.parse(fixtures.ita2_text().replace("G @", "G $"))
  numbers = List.filled_by(Int(size) % 30, _ => punch(any_number().replace("$", "@"))[1..].list())
  endings = numbers.flat_map(number => {
    List.filled_by(number.size, at => plain.decode(number[at..], table))
  })

  // A blank row sends the passage to the search by rows.
  rows = punch("[") + numbers.join(punch(each(" ", "\r\n", " _")))
  expect only_proposal(rows, table, endings.join(" "), each(2, -99)) is none
}

test "a shift comes after any opening punctuation, even if every ending of it is listed" (
  dialect: Dialect,
  repeats: Repeats,
  has_words: Bool,
) {
  table = table_of(dialect)
  marks = List.filled_by(32, row => u8(row)).filter(row => table.glyph(row, :figures).kind is :mark)
  mark = sim.one_of(marks)
  opening = sim.one_of([[mark, sim.one_of(marks)], List.filled(1 + repeats, mark)])
  endings = List.filled_by(opening.size, at => plain.decode(opening[at..], table))

  // A silent row sends the passage to the search by rows.
  silent = List.filled(Sim.below(2), table.erase else 0)
  var rows = [table.figures_shift] + silent + punch(sim.one_of(["", " ", "\r\n"]))
  for row in opening { rows.append([row] + silent.repeat(Sim.below(2))) }
  rows.append(punch(" "))

  word = punch(if has_words { "COACH" } else { "TO" })  // TO reads as a number.
  expect only_proposal(rows + word, table, "COACH TO {endings.join(" ")}", each(2, -99))?.place
    == if has_words { rows.size } else { none }
}

test "two rows that print the same aren't one row repeated" {
  table = code.parse(fixtures.ita2_text().replace("X /", "M ."))
  rows = punch(each("../", "/..", "./.") + each("", "_ "))
  expect only_proposal(rows, table, "MMM")?.place == 1
}

fn misread_places(rows: [u8]) -> List<Size?> {
  tape = Tape(rows)
  proposals_for(rows).map(proposal => proposal.misread_place(tape, tape.whole(), ita2))
}

test "a shift with one wrong hole is pointed out" {
  var rows = punch(each("120 ]COACH", "1200] COACH"))
  rows[5] = each(0b11110, 0b11101, 0b11011, 0b10111, 0b01111, 200)
  expect misread_places(rows) == [5]
}

expect misread_places(punch("100 ^COACH")) == [none]

test "a mark that both shifts print goes with the word after it" {
  table = code.parse(fixtures.ita2_text().replace("K (", "("))
  rows = punch("1200 (^COACH")
  expect only_proposal(rows, table, word_list)?.place == 6
  expect table.glyph(rows[6], :letters) == table.glyph(rows[6], :figures)
}

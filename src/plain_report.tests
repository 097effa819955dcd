// The whole report, made a row at a time. It searches every passage, and uses no masks.
// Its scores and its search are the plain ones.
import ./code { CodeTable }
import ./corrections { Corrections }
import ./plain { Spliced }
import ./plain_score { PlainScorer }
import ./tape { Span }

pub fn report(
  rows: [u8],
  table: CodeTable,
  scorer: PlainScorer,
  leader_size: Int,
  corrections: Corrections = Corrections(),
  min_score: Int = 2,
) -> Text {
  messages = plain.split(rows, leader_size)
  if messages.is_empty() { return "== a, no messages\n\n" }

  texts = plain.row_texts(rows, table)
  spliced = plain.splice(rows, corrections)
  current_texts = plain.row_texts(spliced.rows, table)
  all_shifts = plain.shifts(spliced.rows, table)
  var out = ""
  for index, message in messages {
    erased = rows[message.start..message.end].count(row => table.erase == row)
    out.add("== a, message {index + 1}, rows {message.start + 1}-{message.end}")
    out.add(if erased > 0 { ", {erased} punched out\n" } else { "\n" })
    literal = texts[message.start..message.end].join("")
    add_text(literal, edit out)

    places = Span { start: spliced.place_of(message.start), end: spliced.place_of(message.end) }
    current = current_texts[places.start..places.end].join("")
    if current != literal { add_text("-- Corrected:\n{current}", edit out) }

    label = if current != literal { "current:" } else { "literal:" }
    var start = places.start
    for end in places.start..=places.end {
      if end < places.end and not is_shift(spliced.rows[end], table) { continue }
      if start < end and all_shifts[start] is :figures {
        passage = Span { start, end }
        out.add(
          proposal(spliced, corrections, passage, places, label, table, scorer, min_score) else ""
        )
      }

      start = end + 1
    }
  }

  out
}

fn add_text(text: Str, edit out: Text) {
  out.add(text)
  out.add(if out.ends_with("\n") { "\n" } else { "\n\n" })
}

fn is_shift(row: u8, table: CodeTable) -> Bool {
  row == table.letters_shift or row == table.figures_shift
}

fn proposal(
  spliced: Spliced,
  corrections: Corrections,
  passage: Span,
  message: Span,
  label: Str,
  table: CodeTable,
  scorer: PlainScorer,
  min_score: Int,
) -> Text? {
  Spliced { rows, origins } = spliced
  Span { start, end } = passage
  shift_at = start + try scorer.best_shift(rows[start..end], start == message.start)
  if scorer.in_letters(rows[shift_at..end]) < min_score { return none }
  literal_score = scorer.in_figures(rows[start..end])
  proposed_score = scorer.passage(rows[start..end], shift_at - start)
  if proposed_score <= literal_score or corrections.has(origins[shift_at]) { return none }

  var out = "-- Proposal: insert LTRS before row {origins[shift_at] + 1}\n"
  out.add("   Rows {origins[start] + 1}-{origins[end - 1] + 1} score {literal_score} as they are, ")
  out.add("and {proposed_score} with the shift.\n")
  for at in reverse max(start - 1, message.start)..shift_at {
    if rows[at] > 31 or (rows[at] ^ table.letters_shift).count_ones() == 1 {
      if corrections.has(origins[at]) { break }
      out.add("   Row {origins[at] + 1} ({code.holes(rows[at])}) may be that shift, misread.\n")
      break
    }

    if not plain_score.text_in([rows[at]], :figures, table).is_blank() { break }
  }

  out.add("   {label}  {reading(rows[start..end], end - start, table)}\n")
  out.add("   proposed: {reading(rows[start..end], shift_at - start, table)}\n\n")
  out
}

fn reading(rows: [u8], shift_at: Size, table: CodeTable) -> Text {
  var text = ""
  for at, row in rows {
    text.add(table.glyph(row, if at < shift_at { :figures } else { :letters }).text)
  }

  text.trim().replace("\n", "\n             ")
}

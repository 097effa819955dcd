// What a search of a passage finds. quick_search.stet and search.stet give the same one.
import ./score { Scorer }
import ./tape { Span }

// The scores are the passage's as it stands, the passage's with a shift before `place`, and that
// of the letters after the shift.
pub data Finding { place: Size, literal_score: Int, proposed_score: Int, letters_score: Int }

// The place is inside the passage, the scores are the scorer's, and some group is garbled.
pub spec fn Finding.is_true(self, scorer: Scorer, rows: [u8], passage: Span) -> Bool {
  passage.start <= @place < passage.end
    and @literal_score == scorer.score(rows, passage.start, passage.end, passage.end)
    and @literal_score < 0
    and @proposed_score == scorer.score(rows, passage.start, @place, passage.end)
    and @letters_score == scorer.letters_score(rows, @place, passage.end)
}

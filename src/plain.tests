// The plain decoder that the tests compare with. It reads one row at a time, and uses no masks.
import ./code { CodeTable, Shift }

// The shift that the machine is in after each row.
pub fn shifts(rows: [u8], table: CodeTable) -> List<Shift> {
  var shift = Shift.letters, after_each = List<Shift>()
  for row in rows {
    if row == table.letters_shift { shift = :letters }
    if row == table.figures_shift { shift = :figures }
    after_each.push(shift)
  }

  after_each
}

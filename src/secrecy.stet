// Proofs of what a reply doesn't depend on. Each says the same thing to two games that differ in
// just that, and is proved to return true. Nothing has to call them.
part of coach

// **Never misled.** Pencil marks and wrong digits change nothing in a hint, apart from the caution
// that there's a wrong digit somewhere.
pub fn hints_ignore_slips(edit a: Game, edit b: Game) -> Bool {
  proved require a.puzzle == b.puzzle and a.ruled_out == b.ruled_out
  proved require every square, answer in a.puzzle.answers() {
    (a.writing(square) == :pen(answer)) == (b.writing(square) == :pen(answer))
  }

  claim result

  prove a.trusted_board().digits == b.trusted_board().digits
  prove a.trusted_board() == b.trusted_board()
  prove a.is_solved() == b.is_solved()
  var a_mode = Mode.play, b_mode = Mode.play
  name_area(a, edit a_mode) == name_area(b, edit b_mode)
    and continue_hint(edit a, edit a_mode) == continue_hint(edit b, edit b_mode)
    and continue_hint(edit a, edit a_mode) == continue_hint(edit b, edit b_mode)
    and a.ruled_out == b.ruled_out
}

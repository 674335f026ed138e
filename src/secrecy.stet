// Proofs of what a reply doesn't depend on. Each says the same thing to two games that differ in
// just that, and is proved to return true. Nothing has to call them.
part of coach

// **Never misled.** Pencil marks and wrong digits change nothing in a hint, apart from the caution
// that there's a wrong digit somewhere.
pub fn hints_ignore_slips(edit a: Game, edit b: Game) -> Bool {
  proved require a.puzzle == b.puzzle and a.ruled_out == b.ruled_out
  proved require every square, answer in a.puzzle.answers() {
    (a.writing(square) == :pen(answer)) == (b.writing(square) == :pen(answer))
  }

  claim result

  prove a.trusted_board() == b.trusted_board()
  var a_mode = Mode.play, b_mode = Mode.play
  is_area_same = name_area(a, edit a_mode) == name_area(b, edit b_mode)
  prove is_area_same
  is_technique_same = continue_hint(edit a, edit a_mode) == continue_hint(edit b, edit b_mode)
  prove is_technique_same
  is_reasoning_same = continue_hint(edit a, edit a_mode) == continue_hint(edit b, edit b_mode)
  prove is_reasoning_same
  is_area_same and is_technique_same and is_reasoning_same and a.ruled_out == b.ruled_out
}

// **The solution is a secret.** Only a hint or a rescue can depend on it. Any other line would get
// the same reply, and have the same effect, if the coach held some other solution. Keep uniqueness
// out of `Puzzle`'s own claim, or there would be no other solution, and this would say nothing.
pub fn keeps_solution_secret(edit a: Game, edit b: Game, mode: Mode, words: [Str]) -> Bool
    fails nothing {
  proved require look_alike(a, b)
  claim result

  if mode is :copying(_) {
    return copying_keeps_solution_secret(edit a, edit b, mode, words)
  }

  if commands.parse(words) is some(:hint | :more | :rescue | :mend) { return true }
  prove a.page() == b.page()
  prove a.digits() == b.digits()
  var a_mode = copy mode, b_mode = copy mode
  a_reply = respond(edit a, edit a_mode, words)
  b_reply = respond(edit b, edit b_mode, words)
  prove look_alike(a, b)
  prove a.page() == b.page()
  a_reply == b_reply and a_mode == b_mode and look_alike(a, b)
}

// During a copy, that goes for every line.
fn copying_keeps_solution_secret(edit a: Game, edit b: Game, mode: Mode, words: [Str]) -> Bool
    fails nothing {
  proved require look_alike(a, b) and mode is :copying(_)
  claim result

  prove a.page() == b.page()
  var a_mode = copy mode, b_mode = copy mode
  a_reply = respond(edit a, edit a_mode, words)
  b_reply = respond(edit b, edit b_mode, words)
  prove look_alike(a, b)
  prove a.digits() == b.digits()
  prove a_mode == b_mode
  a_reply == b_reply and a_mode == b_mode and look_alike(a, b)
}

fn look_alike(a: Game, b: Game) -> Bool {
  a.puzzle.printed == b.puzzle.printed
    and a.moves == b.moves
    and a.copies == b.copies
    and a.ruled_out == b.ruled_out
}

// The dialogue during a copy, and recording it at the end.
part of coach

fn Mode.draft(self) -> Draft {
  proved require self is :copying(_)

  :copying(draft) = self else never
  draft
}

fn continue_copy(edit game: Game, edit mode: Mode, words: [Str]) -> Text {
  proved require mode is :copying(_)
  spec typed = (old mode).draft()
  spec shown = typed.shown
  spec made = (old game).moves
  spec is_recorded = words is ["done"]
    and typed.is_complete()
    and typed.changes((old game).page()) == shown
    and (shown.is_empty() or made.size + shown.size <= max_moves)

  // **Whole or not at all.** Only `done` records anything, and then it's one copy, with a move for
  // each change.
  claim if is_recorded and not shown.is_empty() {
    game.moves == made + shown.map(change => change.move())
      and game.copies == (old game).copies + [Span { start: made.size, end: game.moves.size }]
  } else {
    game == old game
  }

  claim game.puzzle == (old game).puzzle and game.ruled_out == (old game).ruled_out
  claim if is_recorded or words is ["back"] { mode is :play } else { mode is :copying(_) }

  // **No surprises.** Each square ends up as the rows say. One that changes was in the last check,
  // and still held what it did then.
  claim if is_recorded {
    every square in 0..81 {
      game.writing(square) == typed.writing((old game).page(), square)
    }
  }

  claim every square in 0..81 {
    change = Change { square, was: (old game).writing(square), now: game.writing(square) }
    change.now == change.was or shown.has(change)
  }

  // What counts as shown changes only when the reply has the check in it.
  claim if mode is :copying(next) {
    if Draft.check called {
      next.shown == next.changes(game.page())
        and last Draft.check returned told
        and result.ends_with(told)
    } else {
      next.shown == shown
    }
  }

  if words is ["back"] {
    mode = :play
    return "I've dropped that copy. Over to you."
  }

  var draft = mode.draft()
  page = game.page()
  reply = if words is not ["done"] {
    draft.respond(page, words)
  } else if not draft.is_complete() {
    "First I need all nine rows. Type \"same\" to leave one alone."
  } else if draft.changes(page) != draft.shown {
    "{changed_elsewhere}\n{draft.check(page)}"
  } else {
    return record_copy(edit game, edit mode, draft.shown)
  }

  mode = :copying(draft)
  reply
}

const no_room = "That would be more moves than I can keep, so I've recorded none of them."

fn record_copy(edit game: Game, edit mode: Mode, changes: [Change]) -> Text {
  start = game.moves.size
  moves = changes.map(change => change.move())
  game.play_copy(moves) catch refusal {
    return match refusal {
      :too_many_moves => "{no_room} Correct a row, or type \"back\"."
      :printed(_) => panic("a copy's changes leave out the printed squares")
    }
  }

  mode = :play
  if moves.is_empty() { return "Nothing has changed." }
  numbers = display.numbered("Move", Span { start, end: game.moves.size })
  remark_if_full(game, "{numbers}: copied from your paper.")
}

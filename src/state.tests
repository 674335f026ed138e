import ./game { Move }
import ./samples

test "a saved game can be played, but can't be given other printed digits" {
  var before = State {}
  before.add_game("code", Game(samples.puzzle_of(samples.easy)))

  printed = each(samples.easy, "534" + samples.easy[3..])
  var game = Game(samples.puzzle_of(printed))
  game.play(Move { square: 3, writing: :pen(1) })

  var after = copy before, tx = saved_state.fake_tx("", Moment.epoch())
  after.save_game("code", game)
  tx.skip_proof()
  saved_state.run_rules(before, after, edit tx)
  expect (tx.broken_rule is none) == (printed == samples.easy)
}

test "a saved game can't be removed" {
  var before = State {}
  before.add_game("code", Game(samples.puzzle_of(samples.easy)))

  var after = copy before, tx = saved_state.fake_tx("", Moment.epoch())
  after.games.remove("code")
  tx.skip_proof()
  saved_state.run_rules(before, after, edit tx)
  expect tx.broken_rule is not none
}

# Notes

## Open questions
None.

## What must always hold
1. I only ever play a puzzle that has exactly one solution.
2. The printed digits never change while I play or copy.
3. A hint is never a guess, and uses the easiest technique that the coach knows and that applies.
4. My mistakes never lead a hint astray. Whenever I'm told part of one while a pen digit is wrong, that hint has cautioned me.
5. The coach gives nothing away unasked. I'm told no digit until I ask for the last level of a hint, and no reply to a copy or to `fits` gives away whether something that I've written is right.
6. A rescue finds my earliest mistake, and never pretends to know the order within a copy. It never has me strike out a right entry or keep a wrong one.
7. A move that the coach has confirmed is never lost, whatever the clock says, and I'm never told that my game is unchanged when it may have changed.
8. A copy is kept whole or not at all, through crashes and `undo`. Once confirmed, it has made just the changes that I was last shown.
9. `fits` changes nothing. A list that it gives me has exactly the square's possible digits: those that aren't in its row, column or box, in print or in pen, and that no hint told in full has ruled out of it.

## Other rules
### Moves
- A wrong move is accepted like a right one. The coach remarks only on a digit that visibly repeats, and on a full grid.
- Pen replaces a square's pencil marks, and so does a second `pencil`. Pencil doesn't replace pen. The coach never tidies marks in other squares, and never writes a hint's digit for me.
- Several connections may share a game. `undo` takes back its last move or copy, whoever made it.

### Hints and rescues
- I may ask for either at any point in play, even to test a guess. A move, `copy` or `resume` ends it.
- Either one begins again if another connection changes what it would say. That includes a hint's caution, whether it would come or go.
- Hints build on every right digit in pen, even a lucky or a copied one. They treat a square with a wrong digit as empty, and don't say where it is.
- Asking for help again goes back to a hint's area.
- Once a hint has been told in full, `show` lists what it ruled out, even if moves are then undone. It counts as told once the coach answers the last `more`, even if I never read that.
- A square's pencil marks are its whole list of possible digits, even if I got them from `fits`. So crossing out the last one is a mistake, and doesn't erase the square.
- A square that went from one mistake to another counts from the first, even if a copy made the second.
- `mend` makes one move for each square that it empties, and `undo` takes them back one at a time.

### Copying
- `same` stands only for the next row, so `row 3 same` is refused. The refusal of a line that omits or alters a printed digit names the first such square.
- `back`, `new`, `quit` and a successful `resume` drop a copy. Any other line that isn't part of copying is refused, and the rows so far stay.
- A square that doesn't change makes no move, and keeps its place in the order.
- The check lists a digit over pencil marks as new. It warns of each pen digit in a typed row that would visibly repeat, even one that was there already. `show` at the check shows it afresh.
- `done` records nothing, and shows the check afresh, if the squares that would change, or what's now written in them, differ from the last check. Other changes from another connection don't stop it.
- Each copy takes its own `undo`, even when two come running.

### What fits
- A square with a single possible digit gets no list, whether that digit is right or wrong, and even if a hint has already told it.

### Saving
- Rows that were typed before `start`, or before a copy's `done`, aren't saved.
- A save in doubt holds up every game, and the start of a new one. Typing in printed rows, `new`, `quit` and the reply to a wrong code still work.
- A line that the coach can't check yet does nothing, and leaves a hint, a rescue or a copy where it was. So a `resume` or a `start` has to be typed again.

### Lines and limits
- Lines are plain text, without telnet's own bytes. Capitals don't matter, and a line that isn't understood changes nothing and leaves the connection open.
- A line over 1,024 bytes, one that's left half sent for ten minutes, or six hours of silence ends the connection.
- A game takes 2,000 moves, though `mend` always works. A copy that would pass that is refused whole, and stays at its check.
- An address may start 200 games a day.
- A public address is slowed after 30 wrong codes: until it earns another try, even a right code is refused. Local addresses aren't slowed.

# Notes

## Open questions
None.

## What must always hold
1. I only ever play a puzzle that has exactly one solution.
2. The printed digits never change while I play or copy.
3. A hint is never a guess, and my mistakes never lead it astray.
4. A hint uses the easiest technique that the coach knows and that applies.
5. I'm told no digit until I ask for the last level of a hint.
6. A rescue finds my earliest mistake, and never pretends to know the order within a copy. It never has me strike out a right entry or keep a wrong one.
7. A move that the coach has confirmed is never lost, whatever the clock says.
8. A copy is kept whole or not at all, through crashes and `undo`. Once confirmed, it has made just the changes that I was last shown.
9. No reply to a copy gives away whether a digit is right.
10. A list that `fits` gives me has exactly the square's possible digits: those that aren't in its row, column or box, in print or in pen, and that no hint told in full has ruled out of it.
11. `fits` changes nothing, and never gives away whether something that I've written is right.
12. The coach never tells me that my game is unchanged when it may have changed.
13. Whenever I'm told part of a hint while a pen digit is wrong, that hint has cautioned me.

## Other rules
- A wrong move is accepted like a right one. The coach remarks only on a digit that visibly repeats, and on a full grid.
- A solver may test a guess by asking for a hint or a rescue.
- A square's pencil marks are its whole list of possible digits, so marks that leave out its true digit are a mistake. A rescue judges them alike wherever I got them, even from `fits`.
- Pen replaces a square's pencil marks, and so does a second `pencil`. Pencil doesn't replace pen. The coach never tidies marks in other squares, and never writes a hint's digit for you.
- Hints build on every right digit in pen, even a lucky or a copied one, and never on pencil marks, even right ones. They treat a square with a wrong digit as empty, and say that there is one, but not where.
- A hint may only rule digits out. Once it has been told in full, later hints build on it and `show` lists it, even if moves are then undone. It counts as told once the coach answers the last `more`, even if I never read that.
- Only `more` goes deeper into a hint. Asking for help again goes back to the area. A move, `copy` or a `resume` ends a hint or a rescue.
- Crossing out a square's last pencil mark doesn't erase it. That leaves the square no digit, which is a mistake.
- A rescue names squares and moves, and never a digit.
- A mistake that has been put right or erased doesn't count. A square that went from one mistake to another counts from the first.
- `mend` makes one move for each square that it empties, and `undo` takes them back one at a time.
- Several connections may share a game. `undo` takes back its last move or copy, whoever made it. If one connection changes what another's hint or rescue would say, that hint or rescue begins again. That includes a hint's caution, whether it would come or go.
- Lines are plain text, without telnet's own bytes. Capitals don't matter, and a line that isn't understood changes nothing and leaves the connection open.
- Rows that were typed before `start`, or before a copy's `done`, aren't saved.
- A game takes 2,000 moves, though `mend` always works. A copy that would pass that is refused whole, and stays at its check. An address may start 200 games a day, and a public one is slowed after 30 wrong codes: until it earns another try, even a right code is refused. Local addresses aren't slowed. A line over 1,024 bytes, one that's left half sent for ten minutes, or six hours of silence ends the connection.

### Copying
- `same` stands only for the next row, so `row 3 same` is refused. A line that omits or alters a printed digit is refused, naming the first such square.
- `back`, `new`, `quit` and a successful `resume` drop a copy. Any other line that isn't part of copying is refused, and the rows so far stay.
- A square that doesn't change makes no move, and keeps its place in the order.
- The check lists a digit over pencil marks as new. It warns of each pen digit in a typed row that would visibly repeat, even one that was there already. `show` at the check shows it afresh.
- `done` records nothing, and shows the check afresh, if the squares that would change, or what's now written in them, differ from the last check. Other changes from another connection don't stop it.
- Each copy takes its own `undo`, even when two come running.
- A copy is later than every move before it, so a square that it takes from one mistake to another counts from the earlier move.

### What fits
- `fits` never names a square's only possible digit. Such a square gets no list, whether that digit is right or wrong, and even if a hint has already told it.
- A square where nothing fits gets the same words, since telling the two apart would announce a mistake.
- Like `show`, `fits` leaves a hint or a rescue where it was. It's refused before `start` and during a copy.

### A save in doubt
- It holds up every game, and the start of a new one. Typing in printed rows, `new`, `quit` and the reply to a wrong code still work.
- A line that the coach can't check yet does nothing, and leaves a hint, a rescue or a copy where it was. So a `resume` or a `start` has to be typed again.

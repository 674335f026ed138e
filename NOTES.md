# Notes

## Open questions
- **Is a pencil mark a promise?** A square's marks are read as all the digits that the solver still thinks possible there, so marks that leave out the square's digit are a mistake. Someone who pencils only some of the possibilities will have those reported by a rescue.
- **Is a lucky guess a guess?** The coach can't know why a digit was written. A right digit in pen counts as settled: hints build on it, and a rescue keeps it. What those hints ruled out stays so even if the digit is undone. The alternative is to build only on digits that the coach's own techniques reach.
- **Should hints build on right pencil marks?** They don't, so a hint may rule out a digit that the solver has already crossed out, though their marks show a single. Building on them would also build on lucky crossings-out.
- **How much may a rescue give away?** It names squares and moves, and never a digit. But a solver who learns that one of two possibilities was wrong, or that crossing one out was, can work out the digit.
- **May a solver test a guess?** The reply to a move gives nothing away. But a hint's first level says whether any digit in pen is wrong, so writing one and asking for help tells you whether it's right. Dropping that caution wouldn't stop it: a right digit can change the area that's named, and a rescue tells too. The coach would have to build on nothing that the solver wrote.
- **Should a game outlive its connection?** The spec doesn't say. The order of the moves can't be read back from the paper, and a rescue needs it, so games are saved.
- **Will strangers be able to reach it?** The limits suit a household or a club. One address that fills its 200 games with 2,000 moves each adds some 50 MB of memory a day, which is kept for 90 days, and once memory is short nobody's move can be saved. Each move also saves its whole game again. A public server would want lower limits, or its games on disk.

## What must always hold
1. I only ever play a puzzle that has exactly one solution.
2. The printed digits never change while I play.
3. A hint is never a guess, and my mistakes never lead it astray.
4. A hint uses the easiest technique that the coach knows and that applies.
5. I'm told no digit until I ask for the last level of a hint.
6. A rescue finds my earliest mistake. It never has me strike out a right entry or keep a wrong one.
7. A move that the coach has confirmed is never lost.

## Other rules
- A wrong move is accepted like a right one. The coach remarks only on a digit that visibly repeats, and on a full grid.
- Pen replaces a square's pencil marks. Pencil doesn't replace pen. The coach never tidies marks in other squares, and never writes a hint's digit for you.
- Hints ignore all pencil marks, even right ones. They treat a square with a wrong digit as empty, and say that there is one, but not where.
- A hint may only rule digits out. Once it has been told in full, later hints build on it and `show` lists it, even if moves are then undone.
- Only `more` goes deeper into a hint. Asking for help again goes back to the area. A move or a `resume` ends a hint or a rescue.
- Crossing out a square's last pencil mark doesn't erase it. That leaves the square no digit, which is a mistake.
- A mistake that has been put right or erased doesn't count. A square that went from one mistake to another counts from the first.
- `mend` makes one move for each square that it empties, and `undo` takes them back one at a time.
- Several connections may share a game. If one changes what another's hint or rescue would say, that hint or rescue begins again.
- Capitals don't matter, and a line that isn't understood changes nothing and leaves the connection open.
- A game is kept for 90 days after its last change. Rows that were typed before `start` aren't saved.
- A game takes 2,000 moves, though `mend` always works. An address may start 200 games a day, and a public one is slowed after 30 wrong codes: until it earns another try, even a right code is refused. A line over 1,024 bytes, one that's left half sent for ten minutes, or six hours of silence ends the connection.

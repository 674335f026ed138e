# Notes

## Open questions
- **Is a pencil mark a promise?** A square's marks are read as all the digits that the solver still thinks possible there, so marks that leave out the square's digit are a mistake. Someone who pencils only some of the possibilities will have those reported by a rescue.
- **Is a lucky guess a guess?** The coach can't know why a digit was written. A right digit in pen counts as settled: hints build on it, and a rescue keeps it.
- **How much may a rescue give away?** It names squares and moves, and never a digit. But a solver who learns that one of two possibilities was wrong, or that crossing one out was, can work out the digit.
- **Should a game outlive its connection?** The spec doesn't say. The order of the moves can't be read back from the paper, and a rescue needs it, so games are saved.

## What must always hold
1. I only ever play a puzzle that has exactly one solution.
2. The printed digits never change while I play.
3. A hint is never a guess, and my mistakes never lead it astray.
4. A hint uses the easiest technique that the coach knows and that applies.
5. I'm told no digit until I ask for the last level of a hint.
6. A rescue finds my earliest mistake. It never has me strike out a right entry or keep a wrong one.
7. A move that the coach has confirmed is never lost.

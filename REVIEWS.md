# Reviews

## 2027-01-08, at 3d60067
One small bug, and none that gives a false hint, list or rescue. "The sample" is README.md's puzzle.

### Bug
**A hint that's under way doesn't warn of a wrong digit from another connection.**
- **Input:** A starts the sample, and B resumes the same game. A types `hint`. B types `r1c6 2`, which is wrong. A types `more` twice.
- **Right answer:** A's first `more` begins the hint again, with "A digit that you've written is wrong…". NOTES.md says that hints "say that there is one", and that a hint begins again if another connection changes what it would say. A fresh `hint` at that point does give the caution.
- **What it did:** It carried on to "That leaves r1c6. So r1c6 is 8.", with no caution and no word of a change, though r1c6 held a 2 in pen. The digit is true, so the harm is small.

### For the owner to decide
Each of these was seen. The first four follow README.md or NOTES.md.
- **Should a hint outlive the guess that it rests on?** On the puzzle below, `hint` says "I won't guess". After the lucky guess `r1c7 6`, a full hint rules out 3 in r8c9 and r9c9. After `undo`, `show` still lists both, and later hints and `fits` count them. They're true, but the coach can't reach them without the guess, and SPEC.md says that a hint never relies on guessing.

      8..........36......7..9.2...5...7.......457.....1...3...1....68..85...1..9....4..

- **Should a rescue blame marks that `fits` supplied?** In the sample, after the wrong `r3c1 4`, `fits r1c3` gives 1 or 2, and the answer is 4. Type `pencil r1c3 12`, and put the slip right with `r3c1 1`. `rescue` says "You first went wrong at move 2", which is the pencilling. Only README.md warns that a list can be wrong, and the coach never does.
- **Should a second `pencil` replace the first?** A solver who adds marks one at a time, with `pencil r1c3 4` and then `pencil r1c3 1`, loses the 4, and a rescue calls that a mistake.
- **Should wrong codes from a local address be slowed?** 3,000 from loopback were all answered in under a second. With 20^12 codes, guessing one is still out of reach.
- **Should README.md say to stop the server before restoring its data?** With the data folder moved away and a copy put in its place, a move sent at once was confirmed, and was missing after a restart. Moves sent half a second later were refused, and the log said why.

### Tried, with nothing wrong
- **Play:** 160,000 steps in 1,717 generated puzzles, against a separate model, with wrong pen, pencil marks, copies, `undo`, `mend` and `resume`. Each hint was true, used the easiest technique and named no digit early. Every technique came up but the hidden quad. `fits` and every rescue agreed with the model.
- **The check for one solution:** 14,000 mistypings of hard and sparse grids, and a search for slow ones. The slowest took 0.4 s.
- **Text:** capitals, a no-break space, an ellipsis for three dots, bytes that aren't text, HTTP, lines of 1,024 and 1,025 bytes, a half-sent move, a full printed grid, and the coach's own replies typed back to it.
- **Callers:** 20 connections racing one game to its 2,000 moves, a rescue that another connection had made stale, and an address's 201st game.
- **Saving:** a kill and a restart, a second server on the same folder, a folder reached through a link, and games saved before `copy` existed. With each data file cut short or removed, the server lost nothing, refused to start, or logged that it had dropped a torn end.

Not tried: the time limits, the 90 days, a full disk and a public address, which src/main.tests simulates.

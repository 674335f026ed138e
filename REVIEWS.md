# Reviews
The bugs below have been fixed, and the owner has settled every question. README.md and NOTES.md have the rules.

## 2027-01-08, at 3d60067
One small bug, and none that gives a false hint, list or rescue. "The sample" is README.md's puzzle.

### Bug
**A hint that's under way doesn't warn of a wrong digit from another connection.**
- **Input:** A starts the sample, and B resumes the same game. A types `hint`. B types `r1c6 2`, which is wrong. A types `more` twice.
- **Right answer:** A's first `more` begins the hint again, with "A digit that you've written is wrong…". NOTES.md says that hints "say that there is one", and that a hint begins again if another connection changes what it would say. A fresh `hint` at that point does give the caution.
- **What it did:** It carried on to "That leaves r1c6. So r1c6 is 8.", with no caution and no word of a change, though r1c6 held a 2 in pen. The digit is true, so the harm is small.

### For the owner to decide
Each of these was seen. The first four follow README.md or NOTES.md.
- **Should a hint outlive the guess that it rests on?** On the puzzle below, `hint` says "I won't guess". After the lucky guess `r1c7 6`, a full hint rules out 3 in r8c9 and r9c9. After `undo`, `show` still lists both, and later hints and `fits` count them. They're true, but the coach can't reach them without the guess, and SPEC.md says that a hint never relies on guessing.

      8..........36......7..9.2...5...7.......457.....1...3...1....68..85...1..9....4..

- **Should a rescue blame marks that `fits` supplied?** In the sample, after the wrong `r3c1 4`, `fits r1c3` gives 1 or 2, and the answer is 4. Type `pencil r1c3 12`, and put the slip right with `r3c1 1`. `rescue` says "You first went wrong at move 2", which is the pencilling. Only README.md warns that a list can be wrong, and the coach never does.
- **Should a second `pencil` replace the first?** A solver who adds marks one at a time, with `pencil r1c3 4` and then `pencil r1c3 1`, loses the 4, and a rescue calls that a mistake.
- **Should wrong codes from a local address be slowed?** 3,000 from loopback were all answered in under a second. With 20^12 codes, guessing one is still out of reach.
- **Should README.md say to stop the server before restoring its data?** With the data folder moved away and a copy put in its place, a move sent at once was confirmed, and was missing after a restart. Moves sent half a second later were refused, and the log said why.

### Tried, with nothing wrong
- **Play:** 160,000 steps in 1,717 generated puzzles, against a separate model, with wrong pen, pencil marks, copies, `undo`, `mend` and `resume`. Each hint was true, used the easiest technique and named no digit early. Every technique came up but the hidden quad. `fits` and every rescue agreed with the model.
- **The check for one solution:** 14,000 mistypings of hard and sparse grids, and a search for slow ones. The slowest took 0.4 s.
- **Text:** capitals, a no-break space, an ellipsis for three dots, bytes that aren't text, HTTP, lines of 1,024 and 1,025 bytes, a half-sent move, a full printed grid, and the coach's own replies typed back to it.
- **Callers:** 20 connections racing one game to its 2,000 moves, a rescue that another connection had made stale, and an address's 201st game.
- **Saving:** a kill and a restart, a second server on the same folder, a folder reached through a link, and games saved before `copy` existed. With each data file cut short or removed, the server lost nothing, refused to start, or logged that it had dropped a torn end.

Not tried: the time limits, the 90 days, a full disk and a public address, which src/main.tests simulates.

## 2027-01-08, second review, at 26c3660
This one went where the first didn't: failing disks, the clock, the time limits and terminals. It found one small bug, which needs a failing disk. No confirmed move was lost while the clock was right.

### Bug
**After a doubtful save, `moves` and `show` say that nothing has changed, even when it has.**
- **Input:** Start the sample, and play `r1c3 4` and `r1c4 6`. Make the disk fail, with `strace -f -p PID -e inject=fdatasync,fsync,ftruncate:error=EIO`. Type `undo`, which says "I can't tell whether that was saved. Please check before you go on." Check with `moves` or `show`. Then restart the server, and resume.
- **Right answer:** The moves or the grid, or else that the coach can't check yet. Neither command saves anything, and the coach still doesn't know what became of the `undo`.
- **What it did:** Both said "I couldn't save that, so nothing has changed. Please try again in a little while.", which reads as the answer about the `undo`. `resume` also still showed the 6. But after the restart move 2 was gone, so a solver who tries again takes back move 1 too. With only the syncs failing, the replies were the same, and move 2 stayed.

### For the owner to decide
Each of these was seen.
- **Should a wrong clock be able to delete games?** One start with the server's clock a year fast deleted a game that had just been played, for good, and logged nothing about it. With the clock a year slow, `r1c4 6` was confirmed, and the game vanished in mid-play within five seconds of the clock's being put right. That could happen on a household machine with no clock battery.
- **Should a solver who works out a hint alone get the next one?** On the puzzle below, `hint` and `more` name pointing. Find it yourself, and type `pencil r4c4 359` and `cross r4c4 9`. `hint` gives the same hint again. As NOTES.md says, hints ignore pencil marks, so the way past it is to ask for its answer, and the coach doesn't say so.

      7561432894192857638237964...68.1..74.478..6..195467832682..1.47.716243.8.34.78126

- **Should a hint count as told if its last level never arrived?** On that puzzle, send the second `more` and hang up without reading. After `resume`, `fits r4c4` gives 3 or 5, and the reasoning can't be had again. README.md says that only a hint "you've heard in full" counts.
- **Should `undo` take back another connection's work unasked?** A plays `r1c3 1`, and B copies in 50 squares. A's `undo`, meant for r1c3, takes back B's whole copy. It says so afterwards, but there's no redo.
- **Should the coach cope with telnet's own bytes?** Option bytes before the first row, a byte-order mark or a backspace make a line "not understood". A lone telnet keep-alive counts as a half-sent line, so the coach hangs up after ten minutes. I sent these bytes by hand, with no real telnet.

### Tried, with nothing wrong
- **The hidden quad,** which the first review never met, is right at all three levels. It comes up in this puzzle.

      9.15...46425.9..8186..1..2.5.2.......19...46.6.......2196.4.2532...6.817.....1694

- **Time:** a half-sent line was taken after 9½ real minutes, and not after 10½. That much silence was fine before `start`, in play and in a copy. On a shifted clock, a game was kept at 89.9 days and gone at 90.1, and an `undo` renewed it.
- **A full or slow disk:** with writes failing, moves were refused, `moves` and `fits` still worked, and play went on once there was room. A move whose sync took 15 s was kept.
- **Restarts while busy:** 60 stops and kills, with 60 connections filling their games to nearly 2,000 moves. No confirmed move was lost, and no start took over half a second where I timed it. Other files in the data folder were left alone.
- **Callers:** 40,000 hints on one connection, 20,000 sent at once (another solver waited 40 ms at most), a client that never reads, a piped script that closes its end, and a full listener, which told newcomers that it was busy.
- **Slow grids:** 16 processor-minutes of breeding them found none worse than the one in src/puzzle.tests.

Not tried: the six hours, and a public address.

# Reviews

## 2027-01-08, after `REVISE` (fb4b51b)
**No bug found.** All of this was tried on the built server.
- **Accuracy.** About 980,000 fits were tried from random spots, with 60 seeds. None with mark H was accepted, and none without it got `misfit`. Of 909,000 both-face shots the worst was 2.5 mm out, and every one-face shot kept to its limit. Following directions to 14 points missed by 1 mm at most.
- **Sight lines.** From 4,836 spots, searches in either face and direction measured just the reflectors that a separate model of the lot has in sight.
- **Odd input.** NaN, huge and tiny numbers, names such as `NONE` and `-`, bytes that aren't text, lines of 1,024 and 1,025 bytes, a last line cut short, the steepest points, and walks along the lot's edge.
- **Callers.** 340,000 random requests, from four callers at a time, with hang-ups, bumps and moves. A full, pegged drawing was revised under 200 trackers. The one-minute and ten-minute timeouts were waited out.

### For the owner to decide
These are gaps that README.md or NOTES.md names, and that could hurt a user. The worst is first. All use seed 1, and all but the second start from README.md's first setup, locked on the assistant.

1. **`REVISE` can erase a peg for good, and replies just `OK`.** Send `POINT P1 60 44 102`, `STAKE P1`, `PEG` and `REVISE P1 60.02 44 102`. `PEGS P1` then has `peg=none`, and still does after `REVISE P1 60 44 102`. So one mistyped digit loses the measurement, and the assistant has to go back. The ticket says that a revised point keeps its peg, and gives a shifted corner as a use. It isn't counted as a bug only because rule 8 forbids keeping that peg, and NOTES.md already asks which should win. Neither asks for the loss to be silent.
2. **Three wrong sights can put every height 0.5 m out, with no warning.** Walk the assistant onto E, B and C in turn, and sight its prism as each mark. The sights say `crowded`, but `FIT` gives a height of 102.500 for 103.000, with `residual=0.000`. Mark A then measures 101.900 for 102.400, with `warn=none`.
3. **Directions and pegs can come from a mark's reflector, with no warning.** That's easy to do, since a setup ends locked on a mark and `STAKE` keeps the lock. After `TURN 281 91`, `LOCK`, `POINT P1 62 47 102` and `STAKE P1`, `MEASURE BOTH` gives `away=-55.400 right=12.800 warn=none`, though the assistant is 3.6 m from P1. After `POINT A 10 70 100.9` and `STAKE A`, `PEG` records a peg that nobody went to, 0.5 m underground.
4. **`LOCK` clears the warning of a stolen lock.** Once `SIM WALK 72 18 60 18` has ended, `MEASURE BOTH` gives the vest's coordinates with `warn=relocked`. After `LOCK` it gives the same ones with `warn=none`.
5. **A slow reader can't tell that an event is old.** A tracking caller read nothing for 5 s, while another revised the current point and bumped the tripod. It then read 25 events with `setup=valid` and directions to the old design.
6. **A forgotten tracker keeps everyone else from operating.** A caller sent `LEVEL` and `TRACK ON`, and then only read its events. Others still got `ERR busy` after the ten-minute timeout had passed, and no request takes the turn from it.
7. **A point on the lot's boundary often can't be stepped to.** After `POINT K 100 44 102.4` and `STAKE K`, `SIM STEP` by a both-face shot's directions got `no_room` in 97 of 200 tries, as they ended a hair off the lot. Rule 10 makes no exception for that.

## 2027-01-08, a second look (f9119fa)
**No bug found.** This looked where the review above didn't, again on the built server.
- **Tracking in real time.** 5,757 random walks, with 150 seeds, from random setups close to the assistant or behind a tree, with flips on the way. About 327,000 shots were checked against `SIM TRUTH`. None came through a tree or the tall fence, each kept to its limit and had the right directions, and every one after coasting or a change of reflector said `relocked`. No halt left the assistant stuck. README.md's vest stole the lock in 40 of 40 tries, half of them in face two.
- **Who `misfit` blames.** Mark H or one of six wrong reflectors was sighted with every set of two or more good marks in sight from the first spot. No such fit was accepted, and each `misfit` named the right mark.
- **Ending a turn.** 12,000 operators left in eight ways, such as a reset, half a line, unread replies or an unknown command. Each freed the instrument, though twice a caller that reconnected at once got one `ERR busy`.
- **Lines.** Requests sent a byte at a time between events, 20,000 in one piece before a half-close or a bad line, CRLF at the size limit, a byte order mark, and HTTP. A tracker that stops in mid-line is hung up on after a minute, a silent one outlasts ten, and `TRACK OFF` brings that timeout back.
- **Load.** Under floods of requests or blank lines, callers that never read, and 5,000 trackers, the walk kept to 1.4 m/s, events to five a second, and replies to 32 ms. The server caught up after an 8 s pause.
- **Starting.** README.md's first setup gives exactly the lines shown. Seeds of 0, -1 and both 64-bit extremes give good fits.

### For the owner to decide
The seven gaps above still stand, since no code has changed. These are three more that README.md or NOTES.md names, worst first, with seed 1.

8. **An earlier caller's `POLE` silently changes the next one's fills.** One caller sends `POLE 1.5` and hangs up. The next does README.md's first setup, locks onto the assistant, and sends `POINT P1 60 44 102`, `STAKE P1` and `PEG`. It gets `fill=-0.140 warn=none`, a cut, where the ground needs 0.360 of fill. No request reads the pole's length back, and `POLE 2` doesn't mend the peg.
9. **A setup that a fourth mark has shown to be wrong stays valid, and so do its pegs.** After gap 2's fit, peg `P1` at 60 44 102, which gives `fill=0.860` for 0.360. A true `SIGHT A` then says `mark_mismatch`, and `FIT` gives `ERR misfit worst=A residual=0.375 setup=valid`. That blames the only right sight, though NOTES.md warns of wrong blame just for three marks. Later shots are still 0.5 m low, with `warn=none`. Even after a good fit has moved the station by 0.5 m, `PEGS P1` gives `fill=0.860 warn=none setup=valid`.
10. **A restart loses the drawing and every peg.** After it, `PEGS` gives `pegged=none left=none`. Points can be sent again, but a peg can only be measured again.

## Since those reviews
Gaps 1, 3, 7, 8 and 9 have been dealt with, as the owner decided. Gaps 2, 4, 5, 6 and 10 stay, as README.md and NOTES.md give them.

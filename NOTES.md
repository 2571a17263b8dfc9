# Notes

## Rules that must always hold
1. I never get a distance through a tree or a fence.
2. I never get a distance while the instrument is out of level.
3. A position fit from badly placed marks is refused.
4. Once the tripod is bumped, every measurement says that the setup is invalid, and gives no coordinates, until I redo it from new sights.
5. Measuring with the telescope flipped both ways cancels the alignment errors.
6. If the instrument may have locked onto the wrong reflector, I'm warned.
7. After a good setup, the coordinates that I get in both faces are within 5 mm of where the reflector really is. A shot in one face, as every tracking event is, also carries the alignment errors, with no warning but its `face`. Those add at most 0.42 mm for each meter of distance, so it's within 6 cm anywhere on the lot.
8. A peg on record was measured in both faces under a valid setup, and lies within 10 mm of its design point on the plan. That's as measured, before rounding, since that's all the instrument knows. So a peg can really be 15 mm from its point (rule 7), and figures that are rounded to millimeters can put it 11 mm away.
9. I never get directions without the measured coordinates that they come from.
10. After a good setup, following one both-face shot's directions brings the pole's foot within 10 mm of the point on the plan.
11. Once a revision is accepted, every direction and fill that's worked out for that point comes from its new coordinates.
12. A revision changes no other point or peg, and a refused one changes none at all.
13. I never get coordinates from a `MEASURE`, event or `PEG` without a warning while a kept sight is over 2 cm from where the setup puts its mark.
14. Every fill comes with the pole length behind it.
15. `REVISE` never takes a peg off the record without telling me where it was.

## Other rules
- Marks are badly placed if they're bunched, nearly in a line or all in a narrow view, and also if one isn't where its published coordinates say.
- A measurement after a bump doesn't fail. It gives angles and distances, which are still true, and leaves out coordinates and directions.
- All callers share one instrument, so a setup outlives a dropped connection, and a second caller can bump the tripod.
- The motors take no time. Only the assistant's walk and the tracker run in real time.
- A warning knows only what a real instrument could. A lone wrong reflector gets none until it's sighted as a mark and disagrees with the setup or another sight, or gives directions from a mark's place. `on_mark` goes by the shot's coordinates, so a wrong setup can hide it.
- A setup doesn't keep its sights' warnings, since the fit judges the sights. So three wrong reflectors that agree are accepted, and later shots say nothing of it until a sight disputes the setup.
- `setup_disputed` is judged afresh at each shot, from the sights kept then. So forgetting or replacing the sight ends it, even if the setup was what's wrong.
- `moved` compares a fit with just the setup before it, and just by the station. So it doesn't tell of a change in heading, of small shifts that add up, or of anything across a bump or a move.
- `LOCK` clears `relocked`, as the caller's way to accept the target, even if that's the vest.
- A shot in one face isn't warned of, though it can be 6 cm out (rule 7).
- Each alignment error is 20" to 60". Noise adds up to about 1" to a measured angle and 1 mm to a distance. `ANGLES` has the errors and no noise.
- A lock always follows its target, with or without `TRACK ON`. If the target is hidden, the telescope goes on turning for 3 s, takes any reflector that comes into view, and otherwise lets go.
- A reflector within 1.5 m of the instrument can't be seen. People and reflectors hide nothing.
- `crowded` and `relocked` last until the next `LOCK`, `SEARCH` or `TURN`, or until the target is let go. `STAKE` doesn't clear them.
- A refused `LOCK` or `SEARCH` lets go of the target, and the search stops at the end of its sweep.
- A new sight of a mark replaces the old one. A sight with a warning is kept, and the fit judges it.
- Sights are kept after a fit. `FORGET` and a refused fit leave the setup as it was.
- `misfit` names the mark with the largest residual, which with only three may not be the one at fault.
- A bump shifts the tripod by a few centimeters if there's room, twists it by up to 0.25°, and never lessens its lean. The lock survives it, but not `SIM PLACE`.
- A bump or a move before any fit also gives `setup=invalid`.
- The tripod and the assistant stay on the lot, and 25 cm from trees and fences. A refused walk or step leaves the last one going.
- A design point may be off the lot, or where nobody can stand. Directions can't bring the pole there (rule 10), though a step to one that's up to 10 cm off the lot is accepted, and stops at the boundary.
- A point that's dropped and added again goes last, and has no peg.
- A revised point keeps its place in the order. It keeps its peg if that peg's measured place is within 10 mm of the new coordinates on the plan, whatever the height. Otherwise the peg is gone for good, and revising the point back doesn't restore it.
- `REVISE` never changes which point is current, even if it puts that point too close for `STAKE`. Nor does it turn the telescope or change its lock.
- `STAKE` alone replies with just `OK` and the setup, as `DROP` does. It needs no setup and no current point.
- `STAKE` aims by the fit alone, so the alignment errors aren't allowed for, and it doesn't lock. `too_close` is judged from the fitted station, even while the telescope is locked, and only at the time of the `STAKE`.
- Directions and pegs take whichever reflector is locked to be on the pole, even one that's warned of as `on_mark`.
- A point stays current once it's pegged.
- A request that takes the instrument does so even if it's then refused.
- A caller that's silent for 10 minutes is hung up on, unless it's tracking. So is any that stops for a minute in the middle of a line.
- Events carry no time. A caller that reads them slowly gets old ones, in order, even from before a bump or a revision. It only misses some once the network's buffers are full, and is hung up on if it then reads nothing for a minute.
- A blank line gets no reply.

# Notes

## Rules that must always hold
1. **Obstructions.** I never get a distance through a tree or a fence.
2. **Level.** I never get a distance while the instrument is out of level.
3. **Badly placed marks.** A position fit is refused if its marks are bunched, nearly in a line or all in a narrow view, or if one isn't where its published coordinates say.
4. **Bumps.** Once the tripod is bumped, every measurement says that the setup is invalid, and gives no coordinates, until I redo it from new sights.
5. **Two faces.** Measuring with the telescope flipped both ways cancels the alignment errors.
6. **Wrong reflectors.** If the instrument may have locked onto the wrong reflector, I'm warned.
7. **Coordinates.** After a good setup, the coordinates that I get in both faces are within 5 mm of where the reflector really is. A shot in one face, as every tracking event is, also carries the alignment errors, with no warning but its `face`. Those add at most 0.42 mm for each meter of distance, so it's within 6 cm anywhere on the lot.
8. **Pegs.** A peg on record was measured in both faces under a valid setup, and lies within 10 mm of its design point on the plan. That's as measured, before rounding, since that's all the instrument knows. So a peg can really be 15 mm from its point (rule 7), and figures that are rounded to millimeters can put it 11 mm away.
9. **Directions.** I never get directions without the measured coordinates that they come from.
10. **Following directions.** After a good setup, following one both-face shot's directions brings the pole's foot within 10 mm of the point on the plan.
11. **Revised coordinates.** Once a revision is accepted, every direction and fill that's worked out for that point comes from its new coordinates.
12. **Other points.** A revision changes no other point or peg, and a refused one changes none at all.
13. **Disputed setups.** I never get coordinates from a `MEASURE`, event or `PEG` without a warning while a kept sight is over 2 cm from where the setup puts its mark.
14. **Poles.** Every fill comes with the pole length behind it.
15. **Erased pegs.** `REVISE` never takes a peg off the record without telling me where it was.

## Other rules
These are the ones that neither SPEC.md nor README.md gives.

### The instrument
- The motors take no time. Only the assistant's walk and the tracker run in real time.
- Each alignment error is 20" to 60". Noise adds up to about 1" to a measured angle and 1 mm to a distance. `ANGLES` has the errors and no noise.
- A reflector within 1.5 m of the instrument can't be seen. People and reflectors hide nothing.
- A lock always follows its target, with or without `TRACK ON`. If the target is hidden, the telescope goes on turning for 3 s, takes any reflector that comes into view, and otherwise lets go.
- A refused `LOCK` or `SEARCH` lets go of the target, and the search stops at the end of its sweep.
- A bump shifts the tripod by a few centimeters if there's room, twists it by up to 0.25°, and never lessens its lean. The lock survives it, but not `SIM PLACE`. Either makes the setup invalid, even before any fit.

### Setups and warnings
- A sight is kept even if it has a warning, since the fit judges it, and the setup doesn't take on that warning. Sights are kept after a fit, and neither `FORGET` nor a refused fit changes the setup.
- A warning knows only what a real instrument could. A lone wrong reflector gets none until it's sighted as a mark and disagrees with the setup or another sight, or gives directions from a mark's place.
- `setup_disputed` is judged afresh at each shot, from the sights kept then. So forgetting or replacing the sight ends it, even if the setup was what's wrong.
- `moved` compares a fit with just the setup before it, and just by the station. So it doesn't tell of a change in heading, of small shifts that add up, or of anything across a bump or a move.
- `on_mark` goes by the shot's coordinates, so a wrong setup can hide it.

### Staking and walking
- `STAKE` aims by the fit alone, so the alignment errors aren't allowed for, and it doesn't lock.
- `too_close` is judged from the fitted station, even while the telescope is locked, and only at the time of the `STAKE`. So a revision can bring the current point closer than that.
- The tripod and the assistant stay on the lot, and 25 cm from trees and fences. A refused walk or step leaves the last one going.
- A design point may be off the lot, or where nobody can stand, and directions can't bring the pole there (rule 10). A step toward one that's up to 10 cm off the lot stops at the boundary. That 10 cm is a straight-line distance, even past a corner.

### Callers
- A request that takes the instrument does so even if it's then refused.
- A caller is hung up on if it stops for a minute in the middle of a line, or is silent for 10 minutes and isn't tracking. No request takes the turn from an operator, so one that's left tracking keeps everyone else from operating.
- Events carry no time. A caller that reads them slowly gets old ones, in order, even from before a bump or a revision. It only misses some once the network's buffers are full, and is hung up on if it then reads nothing for a minute.

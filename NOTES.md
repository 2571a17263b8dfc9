# Notes

## Open questions about the spec
- **What are "badly placed" marks?** Taken both ways. A fit is refused if the marks are bunched, nearly in a line or all in a narrow view, and also if a mark isn't where its published coordinates say.
- **Does a measurement after a bump fail, or only say so?** It says so. Angles and distances are still true, so they're returned. Coordinates aren't, so they're left out.
- **Does each caller get an instrument?** No. There's one, as in the field, so that a setup outlives a dropped connection and a second caller can bump the tripod.
- **Should the motors take time?** They don't. Only the assistant's walk and the tracker run in real time.
- **How much can a warning know?** What a real instrument could. One that's aimed at a lone wrong reflector gives no warning until that's sighted as a mark, and disagrees with the setup or another sight.
- **Should a setup keep its sights' warnings?** It doesn't, since the fit judges the sights. So three wrong reflectors that agree are accepted. If the assistant stands on each mark in turn and is sighted in its place, the sights say `crowded`, but the fit and later shots say nothing, and every height is 0.5 m low. Keeping the warnings would put one on all that follows a sight of B from the first spot.
- **Should `LOCK` clear `relocked`?** It does, as the caller's way to accept the target. So software that sends `LOCK` whenever it sees `relocked` is left on the vest with no warning. The alternative is to keep the warning until a `TURN` or `SEARCH`.
- **Should a shot in one face be warned of?** It isn't, though it can be 6 cm out (rule 7). A warning would be on every event.

## Rules that must always hold
1. I never get a distance through a tree or a fence.
2. I never get a distance while the instrument is out of level.
3. A position fit from badly placed marks is refused.
4. Once the tripod is bumped, every measurement says that the setup is invalid, and gives no coordinates, until I redo it from new sights.
5. Measuring with the telescope flipped both ways cancels the alignment errors.
6. If the instrument may have locked onto the wrong reflector, I'm warned.
7. After a good setup, the coordinates that I get in both faces are within 5 mm of where the reflector really is. A shot in one face, as every tracking event is, also carries the alignment errors, with no warning but its `face`. Those add at most 0.42 mm for each meter of distance, so it's within 6 cm anywhere on the lot.

## Other rules
- Each alignment error is 20" to 60". Noise adds up to about 1" to a measured angle and 1 mm to a distance. `ANGLES` has the errors and no noise.
- A lock always follows its target, with or without `TRACK ON`. If the target is hidden, the telescope goes on turning for 3 s, takes any reflector that comes into view, and otherwise lets go.
- A reflector within 1.5 m of the instrument can't be seen. People and reflectors hide nothing.
- `crowded` and `relocked` last until the next `LOCK`, `SEARCH` or `TURN`, or until the target is let go.
- A refused `LOCK` or `SEARCH` lets go of the target, and the search stops at the end of its sweep.
- A new sight of a mark replaces the old one. A sight with a warning is kept, and the fit judges it.
- Sights are kept after a fit. `FORGET` and a refused fit leave the setup as it was.
- `misfit` names the mark with the largest residual, which with only three may not be the one at fault.
- A bump shifts the tripod by a few centimeters if there's room, twists it by up to 0.25°, and never lessens its lean. The lock survives it, but not `SIM PLACE`.
- A bump or a move before any fit also gives `setup=invalid`.
- The tripod and the assistant stay on the lot, and 25 cm from trees and fences. A refused walk leaves the last one going.
- A request that takes the instrument does so even if it's then refused.
- A caller that's silent for 10 minutes is hung up on, unless it's tracking. So is any that stops for a minute in the middle of a line.
- Events carry no time. A caller that reads them slowly gets old ones, in order, even from before a bump. It only misses some once the network's buffers are full, and is hung up on if it then reads nothing for a minute.
- A blank line gets no reply.

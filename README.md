# Robotic Survey Instrument

A TCP server that plays a total station on a made-up lot, so that field software can be tried indoors. It searches for reflectors, follows a walking assistant, measures in both faces, fits its position to known marks, and stakes out points from a drawing.

    stet build
    tmp/main --listen 127.0.0.1:7000 --seed 1

The seed is optional. It chooses the hidden alignment errors, the noise and where the horizontal circle's zero lies. Nothing is saved, so a restart loses the drawing and every peg. There's no sign-in, so listen only where you trust the callers.

## A first setup
Connect with any line client, and send the lines that are marked `>`.

    > SEARCH
    OK hz=25.7507 v=88.8726 target=locked warn=crowded setup=unset
    > SIGHT B
    OK hz=25.7636 v=88.8594 sd=51.236 face=both warn=crowded setup=unset
    > TURN 105 90
    OK hz=105.0000 v=90.0000 target=unlocked warn=none setup=unset
    > LOCK
    OK hz=105.0117 v=89.6404 target=locked warn=none setup=unset
    > SIGHT C
    OK hz=105.0247 v=89.6271 sd=46.098 face=both warn=none setup=unset
    > TURN 281 91
    OK hz=281.0000 v=91.0000 target=unlocked warn=none setup=unset
    > LOCK
    OK hz=281.2801 v=90.7008 target=locked warn=none setup=unset
    > SIGHT A
    OK hz=281.2938 v=90.6875 sd=50.003 face=both warn=none setup=unset
    > FIT
    OK station=50.000,40.000,103.000 heading=25.5764 marks=B,C,A worst=C residual=0.001 setup=valid
    > TURN 42.5 87
    OK hz=42.5000 v=87.0000 target=unlocked warn=none setup=valid
    > LOCK
    OK hz=42.6096 v=86.6126 target=locked warn=none setup=valid
    > MEASURE BOTH
    OK hz=42.6223 v=86.5993 sd=10.789 face=both point=59.999,43.999,103.640 warn=none setup=valid
    > SIM BUMP
    OK setup=invalid
    > MEASURE
    ERR out_of_level setup=invalid
    > LEVEL
    OK setup=invalid
    > MEASURE
    OK hz=42.7065 v=86.6126 sd=10.787 face=one warn=none setup=invalid

Three wrong reflectors that agree with each other pass a fit, and nothing shows it until another mark is sighted. So a fourth mark is worth sighting before `FIT`.

While a kept sight disagrees with the setup, shots say `setup_disputed`. The instrument can't tell whether the sight or the setup is wrong, and `misfit` may blame the right sight. So check the reflectors, sight again or `FORGET` the wrong ones, and `FIT`. If that fit has `moved`, peg again, since the earlier pegs stay as they were recorded.

## Staking a point
This goes on from the first setup's `MEASURE BOTH`, in place of the bump. The assistant takes three seconds to get there, between the two `PEG`s.

    > POINT P1 62 47 102
    OK setup=valid
    > STAKE P1
    OK hz=42.6096 v=86.6126 target=locked warn=none setup=valid
    > MEASURE BOTH
    OK hz=42.6222 v=86.5994 sd=10.789 face=both point=59.999,43.999,103.640 stake=P1 away=2.972 right=-2.043 fill=0.360 pole=2.000 warn=none setup=valid
    > SIM STEP 2.972 -2.043
    OK setup=valid
    > PEG
    ERR target_moving setup=valid
    > PEG
    OK hz=34.1664 v=87.0745 sd=13.912 face=both point=62.001,47.000,103.710 stake=P1 away=-0.001 right=0.000 fill=0.290 pole=2.000 warn=none setup=valid
    > PEGS P1
    OK stake=P1 design=62.000,47.000,102.000 peg=62.001,47.000,101.710 fill=0.290 pole=2.000 warn=none setup=valid
    > PEGS
    OK pegged=P1 left=none setup=valid

If the drawing is reissued, a new level keeps the peg. A shift that leaves the peg over 10 mm from its point takes it off the record for good, and the reply says where it was.

    > REVISE P1 62 47 102.15
    OK setup=valid
    > PEGS P1
    OK stake=P1 design=62.000,47.000,102.150 peg=62.001,47.000,101.710 fill=0.440 pole=2.000 warn=none setup=valid
    > REVISE P1 62.5 47 102.15
    OK erased=62.001,47.000,101.710 setup=valid
    > PEGS
    OK pegged=none left=P1 setup=valid

## The protocol
A request is a line of up to 1,024 bytes, in either case, and a blank one is ignored. Its reply is a line: `OK` or `ERR reason`, then `name=value` fields. Lengths are in meters and angles in degrees, and coordinates are `east,north,height` of a reflector's center or of the telescope's, or for `design`, `peg` and `erased`, of the ground. `hz` runs clockwise from the circle's zero, whose bearing is `heading`. `v` runs from straight up, and is over 180 in face two. `sd` is the slope distance.

| Request | What it does | Refusals |
|-|-|-|
| `MARKS` | Lists the published coordinates of the marks A to H | |
| `ANGLES` | Gives the circles' readings, and `target=unlocked`, `locked` or `coasting` | |
| `TURN hz v` * | Turns to those readings, and lets go of the target | |
| `FLIP` * | Changes face, and keeps the target | |
| `LOCK` * | Locks onto the reflector nearest the center, within 1° on each circle | `no_target` |
| `SEARCH [degrees]` * | Sweeps to the next reflector at any height, and locks onto it. It goes a full turn by default, and counterclockwise if negative | `no_target` |
| `MEASURE` | Measures the target in the current face, alignment errors and all | `out_of_level`, `no_target`, `lost_sight` |
| `MEASURE BOTH` * | Measures in both faces, and gives the mean as in face one | those, and `target_moving` |
| `TRACK ON`, `TRACK OFF` | While it's on, this caller gets `EVENT` and a reply to `MEASURE`, five times a second | |
| `TILT` | Gives the lean in seconds of arc. Up to 180 is level | |
| `LEVEL` * | Levels the instrument | |
| `SIGHT mark` * | Does `MEASURE BOTH`, and keeps it as that mark's sight | as `MEASURE BOTH` |
| `FORGET [mark]` * | Drops one sight, or all | |
| `FIT` * | Fits the position and heading to the sights, and makes that the setup. Its reply, and a `misfit`, name the mark whose sight lands furthest off as `worst`, and that distance as `residual`. If that shifts a valid setup's station by over 2 cm in space, the distance is given as `moved` | `too_few_marks`, `marks_in_line`, `narrow_view`, `misfit` |
| `POINT name east north height` * | Keeps a design point, at finished ground level. Each number is from -10000 to 10000, and there's room for 500 points | `name_taken`, `too_many_points` |
| `REVISE name east north height` * | Gives a point new coordinates, within `POINT`'s limits. It keeps its place in `PEGS`, and stays current if it was. It keeps its peg too, unless that's now over 10 mm from it on the plan, when the point is `left` again, and the reply gives the old `peg` as `erased`. The telescope doesn't move | `no_such_point` |
| `DROP name` * | Removes a point and its peg. If it was current, none is | `no_such_point` |
| `POLE meters` * | Says how far below the reflector the pole's foot is, from 0 to 5 and at first 2. It changes neither `point`, the assistant nor any peg | |
| `POLE` | Gives the present length, as `pole` | |
| `STAKE name` * | Makes that point current, and replies as `ANGLES` does. Unless it's locked or coasting, the telescope turns, in its present face, to where the reflector would be with the pole's foot on the point | `no_such_point`, `no_setup`, `too_close` |
| `STAKE` * | Leaves no point current, and replies with just `OK` | |
| `PEG` * | Does `MEASURE BOTH`, and records the pole's foot, its length and the shot's warnings as the current point's peg, in place of any earlier one. The point stays current | `no_stake`, `no_setup`, as `MEASURE BOTH`, `off_point` |
| `PEGS` | Lists the points that are `pegged` and those `left`, each in the order added, or `none`. The line can be 8.6 KB long | |
| `PEGS name` | Gives that point's `design`, then its `peg`, `fill`, `pole` and `warn`, or just `peg=none` | `no_such_point` |
| `RELEASE` | Lets another caller operate | |

\* All callers share one instrument, and its setup outlasts their connections. The first caller to send one of these operates the instrument until it sends `RELEASE` or hangs up. Until then, others get `ERR busy` for them.

**Setup.** Every reply to a well-formed request ends with `setup=unset`, `valid` or `invalid`, and a measurement has coordinates (`point`) only while it's valid. A fit needs three marks that each stand 10 m off the line through the other two, two sights that are 45° apart, and no sight more than 10 mm from its mark. Bumping or moving the tripod makes the setup invalid, and drops the sights. A measurement still gives angles and a distance then.

**Staking out.** A point's name is 1 to 16 ASCII letters, digits or hyphens, and is shown in capitals. While a point is current, any caller's `MEASURE`, `MEASURE BOTH` or event that has `point` follows it with `stake`, `away`, `right`, `fill` and `pole`. A `SIGHT` doesn't.
- `away` and `right` are the level move from the pole's foot to the design point, along and square to the line from the instrument to the reflector, as seen from the instrument in either face.
- `fill` is the design height less the foot's, so a cut is negative. `pole` is the length that it was worked out with, which in `PEGS name` is the length when the point was pegged.
- `too_close` means that the point is under 1.5 m from the station on the plan, and `off_point` that the foot is over 10 mm from the point on the plan. Height isn't judged.
- Refusals come in the order listed, after `busy`, and change no point, peg or aim.
- All callers share the points, the pegs, the pole and the current point. Those outlast hang-ups, bumps, moves and fits, but not the server.

**Accuracy.** `MEASURE BOTH` gives coordinates to 5 mm. `MEASURE` and every `EVENT` use one face, so the alignment errors can add up to 0.42 mm for each meter of distance, or about 5 cm across the lot.

**Warnings** come in `warn`, in this order with commas between them, or it's `none`. A shot isn't refused for having one, and a peg keeps its shot's.
- `crowded`: another reflector was within 2° when the lock was made. For `LOCK` that's on both circles. `SEARCH` goes by bearing alone, so there it's 2° to either side, at any height.
- `relocked`: the target was hidden, and what the telescope picked up may be another.
- `mark_mismatch`: a sight disagrees by over 2 cm with the setup, or with another sight about the distance and height between their marks.
- `out_of_level`: the angles are off by the instrument's lean.
- `setup_disputed`: under the valid setup, a kept sight lands over 2 cm from its mark. It comes with every `MEASURE`, `MEASURE BOTH`, event and `PEG`, but never with a `SIGHT` or with just angles.
- `on_mark`: a shot has directions, and its `point` is within 20 cm in space of a mark's published coordinates. So the telescope is likely still on that mark, and not on the pole. The other fixed reflectors, on the post, the shed, the sign and the vest, can't be told from the pole.

`crowded` and `relocked` last until the next `LOCK`, `SEARCH` or `TURN`, or until the target is let go. So `LOCK` accepts the target and clears `relocked`, even if the lock was stolen.

A malformed request gets `ERR bad_argument`. After `ERR unknown_command`, `ERR line_too_long` or `ERR server_full`, the server hangs up.

### For the trainer
Any caller may send these at any time.

| Request | What it does | Refusals |
|-|-|-|
| `SIM BUMP [seconds]` | Bumps the tripod, and leaves it leaning by 0 to 3600 seconds of arc (600 by default) | |
| `SIM PLACE east north` | Moves the tripod, which then needs leveling | `no_room` |
| `SIM WALK east north …` | Sends the assistant through those spots at 1.4 m/s | `no_room` |
| `SIM STEP away right` | Walks the assistant by that move, as seen from where the instrument really is, in place of any walk under way. A step that would end up to 10 cm off the lot goes to the nearest spot on it. It can't start under 1.5 m from the instrument on the plan | `no_room` |
| `SIM HALT` | Stops the assistant | |
| `SIM TRUTH` | Says where the instrument and the assistant really are, and which reflector is locked | |

### The lot
It runs 100 m east and 80 m north. The tripod starts at 50,40 and the assistant at 60,44. There are trees at 58,52, 35,45, 25,32, 76,52 and 40,62, whose radii are 0.4, 0.6, 0.5, 0.8 and 1.2 m. A fence 2.4 m tall runs from 40,22 to 66,22, and one of 1.1 m, which can be seen over, from 20,52 to 32,66. Both are 10 cm thick. Prisms on a post and a shed are there to be surveyed. It has these traps:
- A, E and B are in a line, D and F are close together, and G is behind the tall fence.
- H has been knocked 9 cm from its published place.
- A road sign just past B reflects like a prism.
- So does a vest on the tall fence. Lock onto the assistant and send `SIM WALK 72 18 60 18`, and the vest steals the lock.

## What's proved, and what's only tested
The numbers are those of the rules in NOTES.md. Three gaps apply to all of them:
- The proofs are about the answer to a request. Reading requests, connections, sending events and the assistant's walk are only tested.
- So is writing that answer as a line, with its numbers and fields, except where the table says otherwise.
- The proofs don't rule out a crash, or a request that never ends.

| Rule | Proved | Only tested |
|-|-|-|
| 1. Obstructions | A measurement is only given if the line to its target was found to be clear. When the instrument refuses one, the reply has just the reason and the setup. | Finding whether a line is clear: where the trees and fences stand, and what they hide. |
| 2. Level | A measurement is only given while the lean is 180" or less. A bump leaves at least the lean that was asked for, and only `LEVEL` brings the instrument back to level. Until then, angles come with `out_of_level`. | What a lean does to the angles. |
| 3. Badly placed marks | A fit is accepted just when the marks meet the 10 m and 45° rules under Setup, and each sight is worked out to land within 10 mm of its mark. That's checked on every fit. Marks on one straight line are always refused. No mark has two sights, and a new sight replaces only its own mark's. | Working out the position and where each sight lands, and so that a fit with mark H or one wrong reflector is refused. |
| 4. Bumps | Any movement of the tripod makes the setup invalid and drops the sights. Until a fit succeeds, the reply to each well-formed request ends with `setup=invalid`, and no measurement has coordinates. | Just the gaps above. |
| 5. Two faces | `MEASURE BOTH`, `SIGHT` and `PEG` give the true direction to 0.0003° on each circle, for any alignment errors and noise that the instrument can have. | Working out that direction from where things stand, and how large the errors are in one face. |
| 6. Wrong reflectors | A new lock gets `crowded` just when a second reflector is found within 2° of where the telescope stops, as under Warnings. It gets `relocked` whenever the tracker changes reflectors, or picks one up after coasting. Both warnings stay on angles and measurements, and in their reply's line, until a new lock or letting go. A sight gets `mark_mismatch` just when it's worked out to be over 2 cm from the setup or another sight. | Finding the reflectors in sight, choosing one and centering on it, starting to coast when it's hidden, and the arithmetic behind the 2 cm. A wrong reflector that stands alone gets no warning when it's locked. |
| 7. Coordinates | A measurement's coordinates are worked out from the accepted fit, and from the angles and distance in the same reply. | That the formula and the distance are right, and so the 5 mm and the other limits under Accuracy. |
| 8. Pegs | Every peg's measured place is within 10 mm of its design point on the plan. A peg only comes from a `PEG` of the current point, in both faces and under a valid setup. It's the pole's length below that shot's coordinates, and has its warnings. Until a point is dropped or revised it doesn't move, and only another `PEG` of it changes its peg. A revision keeps the peg unchanged if it's within 10 mm of the new coordinates on the plan, and otherwise erases it. | That `DROP` removes the point and its peg, and which points `PEGS` lists as pegged. Apart from `on_mark`, nothing checks that the locked reflector is the one on the pole. |
| 9. Directions | A measurement has directions just when it has coordinates, a point is current and it isn't a `SIGHT`. They're worked out from those coordinates, the current point, the pole and the fitted station. A measurement has `on_mark` just when it has directions and those coordinates are within 20 cm of a mark's, and angles never have it. | That `away`, `right` and `fill` mean what Staking out says, and that after a good setup 20 cm takes in every shot of a mark's reflector. |
| 10. Following directions | Nothing beyond rules 7 and 9. | That they lead to within 10 mm of the point, even on the boundary. Also `SIM STEP`, and where `STAKE` turns to. |
| 11. Revised coordinates | Unless another caller is operating, `REVISE` of a point that exists is accepted, and the point then has exactly those coordinates. Directions and `PEGS name` use the point as it now stands. | Working out the `fill` that `PEGS name` gives. |
| 12. Other points | A revision changes no other point or peg, nor the points' order, the current point, the pole or the instrument. An unknown name is refused, and a refused revision changes no point or peg. | Just the gaps above. |
| 13. Disputed setups | A measurement has `setup_disputed` just when it isn't a `SIGHT`, the setup is valid, and a kept sight is worked out to land over 2 cm from its mark. Angles never have it. Only a fit replaces one valid setup with another, and it has `moved`, with the distance, just when that shifts the station by over 2 cm. | Working out where a sight lands, and the order of the warnings. |
| 14. Poles | Directions and pegs hold the pole's length that their fill and foot were worked out with. `POLE` alone gives the present length to any caller, and takes no turn. | That each line with `fill` has that length after it. |
| 15. Erased pegs | Apart from a `DROP` of its point, any request that leaves a pegged point with no peg answers with that peg's place. A revision only does so when it erases one. | Just the gaps above. |

These are proved too:
- `MEASURE` does give a measurement if the instrument is level and locked onto a target that's found to be in sight and in range. So do `MEASURE BOTH` and `SIGHT`, if the target is still and no other caller is operating.
- Apart from `SIM`, only the operator's requests change the telescope, the sights or the setup. The operator keeps its turn until that's released, and `ERR busy` is only given during another's turn. That hanging up releases it is only tested.
- The points, the pegs, the pole and the current point only change when the operator's `POINT`, `REVISE`, `DROP`, `POLE`, `STAKE` or `PEG` is carried out, and never on a refusal.
- Unless another caller is operating, `POLE` keeps the length that it's given. `POINT` likewise keeps its coordinates, if the name is free and there's room.
- A `STAKE name` that isn't refused makes that point current. `STAKE` never moves a telescope that's locked or coasting, and a refused one never moves it at all.

That `STAKE` and `PEG` are refused just for the reasons listed is proved of the functions that decide it. That the caller gets their decision unchanged is only tested.

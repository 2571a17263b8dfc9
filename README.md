# Robotic Survey Instrument

A TCP server that plays a total station on a made-up lot, so that field software can be tried indoors. It searches for reflectors, follows a walking assistant, measures in both faces, and fits its position to known marks.

    stet build
    tmp/main --listen 127.0.0.1:7000 --seed 1

The seed is optional. It chooses the hidden alignment errors, the noise and where the horizontal circle's zero lies. Nothing is saved, and there's no sign-in, so listen only where you trust the callers.

## A first setup
Connect with any line client, and send the lines that are marked `>`.

    > SEARCH
    OK hz=25.7507 v=88.8726 target=locked warn=crowded setup=unset
    > SIGHT B
    OK hz=25.7636 v=88.8594 sd=51.236 face=both warn=crowded setup=unset
    > TURN 105 90
    OK hz=105.0000 v=90.0000 target=unlocked warn=none setup=unset
    > LOCK
    OK hz=105.0117 v=89.6404 target=locked warn=none setup=unset
    > SIGHT C
    OK hz=105.0247 v=89.6271 sd=46.098 face=both warn=none setup=unset
    > TURN 281 91
    OK hz=281.0000 v=91.0000 target=unlocked warn=none setup=unset
    > LOCK
    OK hz=281.2801 v=90.7008 target=locked warn=none setup=unset
    > SIGHT A
    OK hz=281.2938 v=90.6875 sd=50.003 face=both warn=none setup=unset
    > FIT
    OK station=50.000,40.000,103.000 heading=25.5764 marks=B,C,A worst=C residual=0.001 setup=valid
    > TURN 42.5 87
    OK hz=42.5000 v=87.0000 target=unlocked warn=none setup=valid
    > LOCK
    OK hz=42.6096 v=86.6126 target=locked warn=none setup=valid
    > MEASURE BOTH
    OK hz=42.6223 v=86.5993 sd=10.789 face=both point=59.999,43.999,103.640 warn=none setup=valid
    > SIM BUMP
    OK setup=invalid
    > MEASURE
    ERR out_of_level setup=invalid
    > LEVEL
    OK setup=invalid
    > MEASURE
    OK hz=42.7065 v=86.6126 sd=10.787 face=one warn=none setup=invalid

## The protocol
A request is a line of up to 1,024 bytes, in either case. Its reply is a line: `OK` or `ERR reason`, then `name=value` fields. Lengths are in meters and angles in degrees, and coordinates are `east,north,height` of a reflector's center or of the telescope's. `hz` runs clockwise from the circle's zero, whose bearing is `heading`. `v` runs from straight up, and is over 180 in face two. `sd` is the slope distance.

| Request | What it does | Refusals |
|-|-|-|
| `MARKS` | Lists the published coordinates of the marks A to H | |
| `ANGLES` | Gives the circles' readings, and `target=unlocked`, `locked` or `coasting` | |
| `TURN hz v` * | Turns to those readings, and lets go of the target | |
| `FLIP` * | Changes face, and keeps the target | |
| `LOCK` * | Locks onto the reflector nearest the center, within 1° on each circle | `no_target` |
| `SEARCH [degrees]` * | Sweeps to the next reflector at any height, and locks onto it. It goes a full turn by default, and counterclockwise if negative | `no_target` |
| `MEASURE` | Measures the target in the current face, alignment errors and all | `out_of_level`, `no_target`, `lost_sight` |
| `MEASURE BOTH` * | Measures in both faces, and gives the mean as in face one | those, and `target_moving` |
| `TRACK ON`, `TRACK OFF` | While it's on, this caller gets `EVENT` and a reply to `MEASURE`, five times a second | |
| `TILT` | Gives the lean in seconds of arc. Up to 180 is level | |
| `LEVEL` * | Levels the instrument | |
| `SIGHT mark` * | Does `MEASURE BOTH`, and keeps it as that mark's sight | as `MEASURE BOTH` |
| `FORGET [mark]` * | Drops one sight, or all | |
| `FIT` * | Fits the position and heading to the sights, and makes that the setup | `too_few_marks`, `marks_in_line`, `narrow_view`, `misfit` |
| `RELEASE` | Lets another caller operate | |

\* The first caller to send one of these operates the instrument until it sends `RELEASE` or hangs up. Until then, others get `ERR busy` for them.

**Setup.** Every reply to a well-formed request ends with `setup=unset`, `valid` or `invalid`, and a measurement has coordinates (`point`) only while it's valid. A fit needs three marks that each stand 10 m off the line through the other two, two sights that are 45° apart, and no sight more than 10 mm from its mark. Bumping or moving the tripod makes the setup invalid, and drops the sights.

**Accuracy.** `MEASURE BOTH` gives coordinates to 5 mm. `MEASURE` and every `EVENT` use one face, so the alignment errors can add up to 0.42 mm for each meter of distance, or about 5 cm across the lot.

**Warnings** come in `warn`, with commas between them, or it's `none`.
- `crowded`: another reflector was within 2° when the lock was made.
- `relocked`: the target was hidden, and what the telescope picked up may be another.
- `mark_mismatch`: a sight disagrees by over 2 cm with the setup or with another sight.
- `out_of_level`: the angles are off by the instrument's lean.

A malformed request gets `ERR bad_argument`. After `ERR unknown_command`, `ERR line_too_long` or `ERR server_full`, the server hangs up.

### For the trainer
Any caller may send these at any time.

| Request | What it does | Refusals |
|-|-|-|
| `SIM BUMP [seconds]` | Bumps the tripod, and leaves it leaning by 0 to 3600 seconds of arc (600 by default) | |
| `SIM PLACE east north` | Moves the tripod, which then needs leveling | `no_room` |
| `SIM WALK east north …` | Sends the assistant through those spots at 1.4 m/s | `no_room` |
| `SIM HALT` | Stops the assistant | |
| `SIM TRUTH` | Says where the instrument and the assistant really are, and which reflector is locked | |

### The lot
It runs 100 m east and 80 m north. The tripod starts at 50,40 and the assistant at 60,44. There are trees at 58,52, 35,45, 25,32, 76,52 and 40,62, whose radii are 0.4, 0.6, 0.5, 0.8 and 1.2 m. A fence 2.4 m tall runs from 40,22 to 66,22, and one of 1.1 m, which can be seen over, from 20,52 to 32,66. Both are 10 cm thick. Prisms on a post and a shed are there to be surveyed. It has these traps:
- A, E and B are in a line, D and F are close together, and G is behind the tall fence.
- H has been knocked 9 cm from its published place.
- A road sign just past B reflects like a prism.
- So does a vest on the tall fence. Lock onto the assistant and send `SIM WALK 72 18 60 18`, and the vest steals the lock.

## What's proved, and what's only tested
Proved, for every call that returns:
- A measurement is only given while the instrument is level and the line to its target was found to be clear. Working out what the trees and fences hide is only tested, against a slow walk along the line.
- A fit is only accepted if the marks meet the 10 m and 45° rules. Marks on one straight line are always refused.
- Any movement of the tripod makes the setup invalid and drops the sights. It stays invalid until a fit succeeds, and until then the reply to each well-formed request ends with `setup=invalid`, and no measurement has coordinates.
- Before noise is added, the mean of the two faces is exactly the true direction, for any alignment errors that the instrument can have.
- A `LOCK` that had two reflectors to choose from is marked `crowded`. The tracker never changes reflectors without marking the lock `relocked`. A measurement carries the lock's marks as warnings.
- While one caller operates, another can't change the telescope, the sights or the setup, except by `SIM`.

The 10 mm limit is checked on every fit.

The rest is only tested. That includes that a good shot does get a measurement, the fit's arithmetic, that `MEASURE BOTH` gives the mean, that two-face coordinates are within 1 cm of the truth, searching, coasting, `mark_mismatch`, reading requests, the wording of the other fields, and events and connections.

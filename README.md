# Robotic Survey Instrument

This program lets a surveying firm try its field software indoors. It's a TCP server that plays a *total station*, which is a motorized telescope on a tripod that measures the angles and distance to a reflector. It stands on a made-up lot with trees, fences and an assistant who walks about with a reflector on a pole.

Its main job has two parts. First it works out where it stands, and then it steers the assistant to the points of a drawing, which is called *staking out*.

## The words used here
- A **mark** is a fixed reflector whose coordinates have been published. There are eight, named A to H.
- The telescope has a **lock** when it has centered on a reflector, its **target**, and follows it. It's **coasting** while that target is hidden.
- Its two **circles** are the scales that give its horizontal and vertical angles.
- A **face** is one of the two ways to point it at a target: upright, or flipped over and turned round. Its hidden alignment errors are opposite in the two faces, so measuring in both cancels them.
- A **sight** is a measurement that's kept as being of a certain mark. Any other measurement is a **shot**.
- A **fit** works out the instrument's position, its **station**, and its heading from three or more sights. The result is the **setup**, which turns measurements into coordinates.
- A **design point** is a place on the drawing, at the height that the finished ground should have. The one being staked out is the **current** point.
- A **peg** is the record of where the pole's foot stood once it had reached a design point.
- The **fill** is how far the ground there has to be raised. If it has to be lowered, that's a **cut**, and the fill is negative.
- A distance **on the plan** leaves out height, and one **in space** includes it.

## Running it
    stet build
    tmp/main --listen 127.0.0.1:7000 --seed 1

The seed chooses the hidden alignment errors, the noise and where the horizontal circle's zero lies, and is 1 if it's left out. Nothing is saved, so a restart loses the drawing and every peg. There's no sign-in, so listen only where you trust the callers.

Connect with any line client, such as `nc 127.0.0.1 7000`, and send the lines that are marked `>`. The examples below are one session, on a server that has just started.

### A first setup
Lock onto marks B, C and A in turn, sight each, and fit. The server answers with its `station`, as east, north and height. Mark B has a road sign close behind it, so its replies warn that it's `crowded`.

    > SEARCH
    OK hz=25.7507 v=88.8726 target=locked warn=crowded setup=unset
    > SIGHT B
    OK hz=25.7636 v=88.8594 sd=51.236 face=both warn=crowded setup=unset
    > TURN 105 90
    OK hz=105.0000 v=90.0000 target=unlocked warn=none setup=unset
    > LOCK
    OK hz=105.0117 v=89.6404 target=locked warn=none setup=unset
    > SIGHT C
    OK hz=105.0247 v=89.6271 sd=46.098 face=both warn=none setup=unset
    > TURN 281 91
    OK hz=281.0000 v=91.0000 target=unlocked warn=none setup=unset
    > LOCK
    OK hz=281.2801 v=90.7008 target=locked warn=none setup=unset
    > SIGHT A
    OK hz=281.2938 v=90.6875 sd=50.003 face=both warn=none setup=unset
    > FIT
    OK station=50.000,40.000,103.000 heading=25.5764 marks=B,C,A worst=C residual=0.001 setup=valid

Now lock onto the assistant, and measure in both faces. With a valid setup, the reply has the reflector's coordinates as `point`.

    > TURN 42.5 87
    OK hz=42.5000 v=87.0000 target=unlocked warn=none setup=valid
    > LOCK
    OK hz=42.6096 v=86.6126 target=locked warn=none setup=valid
    > MEASURE BOTH
    OK hz=42.6223 v=86.5993 sd=10.789 face=both point=59.999,43.999,103.640 warn=none setup=valid

### Staking a point
Add a design point, and make it current. A shot then says how far the assistant has to move `away` from the instrument and to the `right`, and `SIM STEP` walks the assistant by that much. Send the first `PEG` straight after it, while the assistant is still walking, and the second three seconds later.

    > POINT P1 62 47 102
    OK setup=valid
    > STAKE P1
    OK hz=42.6096 v=86.6126 target=locked warn=none setup=valid
    > MEASURE BOTH
    OK hz=42.6222 v=86.5994 sd=10.789 face=both point=59.999,43.999,103.640 stake=P1 away=2.972 right=-2.043 fill=0.360 pole=2.000 warn=none setup=valid
    > SIM STEP 2.972 -2.043
    OK setup=valid
    > PEG
    ERR target_moving setup=valid
    > PEG
    OK hz=34.1664 v=87.0745 sd=13.912 face=both point=62.001,47.000,103.710 stake=P1 away=-0.001 right=0.000 fill=0.290 pole=2.000 warn=none setup=valid
    > PEGS P1
    OK stake=P1 design=62.000,47.000,102.000 peg=62.001,47.000,101.710 fill=0.290 pole=2.000 warn=none setup=valid
    > PEGS
    OK pegged=P1 left=none setup=valid

### Revising a point
If the drawing is reissued, a new height keeps the peg. A shift that leaves the peg over 10 mm from its point takes it off the record for good, and the reply says where it was.

    > REVISE P1 62 47 102.15
    OK setup=valid
    > PEGS P1
    OK stake=P1 design=62.000,47.000,102.150 peg=62.001,47.000,101.710 fill=0.440 pole=2.000 warn=none setup=valid
    > REVISE P1 62.5 47 102.15
    OK erased=62.001,47.000,101.710 setup=valid
    > PEGS
    OK pegged=none left=P1 setup=valid

### Bumping the tripod
After a bump there's no distance until the instrument is leveled, and there are no coordinates until it's set up again.

    > SIM BUMP
    OK setup=invalid
    > MEASURE
    ERR out_of_level setup=invalid
    > LEVEL
    OK setup=invalid
    > MEASURE
    OK hz=34.2209 v=87.0873 sd=13.907 face=one warn=none setup=invalid

### If a setup may be wrong
Three wrong reflectors that agree with each other pass a fit, and nothing shows it until another mark is sighted. So a fourth mark is worth sighting before `FIT`.

While a kept sight disagrees with the setup, shots say `setup_disputed`. The instrument can't tell whether the sight or the setup is wrong, and a fit that's refused as a `misfit` may blame the right sight. So check the reflectors, sight again or `FORGET` the wrong ones, and `FIT`. If that fit says that the station has `moved`, peg again, since the earlier pegs stay as they were recorded.

## The protocol
A request is a line of up to 1,024 bytes, in either case, and a blank one is ignored. Its reply is a line: `OK` or `ERR reason`, then `name=value` fields. Lengths are in meters and angles in degrees, and coordinates are `east,north,height` of a reflector's center or of the telescope's, or for `design`, `peg` and `erased`, of the ground. `hz` runs clockwise from the circle's zero, whose bearing is `heading`. `v` runs from straight up, and is over 180 in face two. `sd` is the slope distance.

| Request | What it does | Refusals |
|-|-|-|
| `MARKS` | Lists the published coordinates of the marks A to H | |
| `ANGLES` | Gives the circles' readings, and `target=unlocked`, `locked` or `coasting` | |
| `TURN hz v` * | Turns to those readings, and lets go of the target | |
| `FLIP` * | Changes face, and keeps the target | |
| `LOCK` * | Locks onto the reflector nearest the center, within 1° on each circle | `no_target` |
| `SEARCH [degrees]` * | Sweeps to the next reflector at any height, and locks onto it. It goes a full turn by default, and counterclockwise if negative | `no_target` |
| `MEASURE` | Measures the target in the current face, alignment errors and all | `out_of_level`, `no_target`, `lost_sight` |
| `MEASURE BOTH` * | Measures in both faces, and gives the mean as in face one | those, and `target_moving` |
| `TRACK ON`, `TRACK OFF` | While it's on, this caller gets `EVENT` and a reply to `MEASURE`, five times a second | |
| `TILT` | Gives the lean in seconds of arc. Up to 180 is level | |
| `LEVEL` * | Levels the instrument | |
| `SIGHT mark` * | Does `MEASURE BOTH`, and keeps it as that mark's sight | as `MEASURE BOTH` |
| `FORGET [mark]` * | Drops one sight, or all | |
| `FIT` * | Fits the position and heading to the sights, and makes that the setup. Its reply, and a `misfit`, name the mark whose sight lands furthest off as `worst`, and that distance as `residual`. If that shifts a valid setup's station by over 2 cm in space, the distance is given as `moved` | `too_few_marks`, `marks_in_line`, `narrow_view`, `misfit` |
| `POINT name east north height` * | Keeps a design point, at finished ground level. Each number is from -10000 to 10000, and there's room for 500 points | `name_taken`, `too_many_points` |
| `REVISE name east north height` * | Gives a point new coordinates, within `POINT`'s limits. It keeps its place in `PEGS`, and stays current if it was. It keeps its peg too, unless that's now over 10 mm from it on the plan, when the point is `left` again, and the reply gives the old `peg` as `erased`. The telescope doesn't move | `no_such_point` |
| `DROP name` * | Removes a point and its peg. If it was current, none is | `no_such_point` |
| `POLE meters` * | Says how far below the reflector the pole's foot is, from 0 to 5 and at first 2. It changes neither `point`, the assistant nor any peg | |
| `POLE` | Gives the present length, as `pole` | |
| `STAKE name` * | Makes that point current, and replies as `ANGLES` does. Unless it's locked or coasting, the telescope turns, in its present face, to where the reflector would be with the pole's foot on the point | `no_such_point`, `no_setup`, `too_close` |
| `STAKE` * | Leaves no point current, and replies with just `OK` | |
| `PEG` * | Does `MEASURE BOTH`, and records the pole's foot, its length and the shot's warnings as the current point's peg, in place of any earlier one. The point stays current | `no_stake`, `no_setup`, as `MEASURE BOTH`, `off_point` |
| `PEGS` | Lists the points that are `pegged` and those `left`, each in the order added, or `none`. The line can be 8.6 KB long | |
| `PEGS name` | Gives that point's `design`, then its `peg`, `fill`, `pole` and `warn`, or just `peg=none` | `no_such_point` |
| `RELEASE` | Lets another caller operate | |

\* All callers share one instrument, and its setup outlasts their connections. The first caller to send one of these is its operator, and has the turn until it sends `RELEASE` or hangs up. Until then, others get `ERR busy` for them.

**Setup.** Every reply to a well-formed request ends with `setup=unset`, `valid` or `invalid`, and a measurement has coordinates (`point`) only while it's valid. A fit needs three marks that each stand 10 m off the line through the other two, two sights that are 45° apart, and no sight more than 10 mm from its mark. Bumping or moving the tripod makes the setup invalid, and drops the sights. A measurement still gives angles and a distance then.

**Staking out.** A point's name is 1 to 16 ASCII letters, digits or hyphens, and is shown in capitals. While a point is current, any caller's `MEASURE`, `MEASURE BOTH` or event that has `point` follows it with directions, which are `stake`, `away`, `right`, `fill` and `pole`. A `SIGHT` doesn't.
- `away` and `right` are the level move from the pole's foot to the design point, along and square to the line from the instrument to the reflector, as seen from the instrument in either face.
- `fill` is the design height less the foot's, so a cut is negative. `pole` is the length that it was worked out with, which in `PEGS name` is the length when the point was pegged.
- `too_close` means that the point is under 1.5 m from the station on the plan, and `off_point` that the foot is over 10 mm from the point on the plan. Height isn't judged.
- Refusals come in the order listed, after `busy`, and change no point, peg or aim.
- All callers share the points, the pegs, the pole and the current point. Those outlast hang-ups, bumps, moves and fits, but not the server.

**Accuracy.** `MEASURE BOTH` gives coordinates to 5 mm. `MEASURE` and every `EVENT` use one face, so the alignment errors can add up to 0.42 mm for each meter of distance, or about 5 cm across the lot.

**Warnings** come in `warn`, in this order with commas between them, or it's `none`. A shot isn't refused for having one, and a peg keeps its shot's.
- `crowded`: another reflector was within 2° when the lock was made. For `LOCK` that's on both circles. `SEARCH` goes by bearing alone, so there it's 2° to either side, at any height.
- `relocked`: the target was hidden, and what the telescope picked up may be another.
- `mark_mismatch`: a sight disagrees by over 2 cm with the setup, or with another sight about the distance and height between their marks.
- `out_of_level`: the angles are off by the instrument's lean.
- `setup_disputed`: under the valid setup, a kept sight lands over 2 cm from its mark. It comes with every `MEASURE`, `MEASURE BOTH`, event and `PEG`, but never with a `SIGHT` or with just angles.
- `on_mark`: a shot has directions, and its `point` is within 20 cm in space of a mark's published coordinates. So the telescope is likely still on that mark, and not on the pole. The other fixed reflectors, on the post, the shed, the sign and the vest, can't be told from the pole.

`crowded` and `relocked` last until the next `LOCK`, `SEARCH` or `TURN`, or until the target is let go. So `LOCK` accepts the target and clears `relocked`, even if the lock was stolen.

A malformed request gets `ERR bad_argument`. After `ERR unknown_command`, `ERR line_too_long` or `ERR server_full`, the server hangs up.

### For the trainer
These requests change or reveal the made-up world, as a trainer who's running an exercise would. Any caller may send these at any time.

| Request | What it does | Refusals |
|-|-|-|
| `SIM BUMP [seconds]` | Bumps the tripod, and leaves it leaning by 0 to 3600 seconds of arc (600 by default) | |
| `SIM PLACE east north` | Moves the tripod, which then needs leveling | `no_room` |
| `SIM WALK east north …` | Sends the assistant through those spots at 1.4 m/s | `no_room` |
| `SIM STEP away right` | Walks the assistant by that move, as seen from where the instrument really is, in place of any walk under way. A step that would end up to 10 cm off the lot goes to the nearest spot on it. It can't start under 1.5 m from the instrument on the plan | `no_room` |
| `SIM HALT` | Stops the assistant | |
| `SIM TRUTH` | Says where the instrument and the assistant really are, and which reflector is locked | |

### The lot
It runs 100 m east and 80 m north. The tripod starts at 50,40 and the assistant at 60,44. There are trees at 58,52, 35,45, 25,32, 76,52 and 40,62, whose radii are 0.4, 0.6, 0.5, 0.8 and 1.2 m. A fence 2.4 m tall runs from 40,22 to 66,22, and one of 1.1 m, which can be seen over, from 20,52 to 32,66. Both are 10 cm thick. Prisms on a post and a shed are there to be surveyed. It has these traps:
- A, E and B are in a line, D and F are close together, and G is behind the tall fence.
- H has been knocked 9 cm from its published place.
- A road sign just past B reflects like a prism.
- So does a vest on the tall fence. Lock onto the assistant and send `SIM WALK 72 18 60 18`, and the vest steals the lock.

## What's proved, and what's only tested
What's proved holds for every sequence of requests, and what's tested has been tried on examples and random cases. `stet prove` checks the proofs, and `stet test --scripts` runs the tests.

The proofs are about the answer that's worked out for a request, and they don't rule out a crash or a request that never ends. Reading requests, handling connections, sending events and the assistant's walk are only tested. So is writing an answer as a line, apart from three things that are proved. The line states an invalid setup, it names every warning of its angles or measurement, and when the instrument refuses to measure it has just the reason and the setup.

Where a request is said to be accepted below, that's unless another caller is operating.

### Measuring
It's proved that:
- A measurement is only given along a line that was found to be clear, and with a lean of 180" or less.
- `MEASURE`, `MEASURE BOTH` and `SIGHT` are then accepted if the target is locked and in range, and for both faces, still.
- A bump leaves at least the lean that was asked for. Only `LEVEL` undoes one of over 180", and until then angles have `out_of_level`.
- Both faces give the true direction to 0.0003° on each circle.
- Coordinates are worked out from the accepted fit, and from the angles and distance in the same reply.

The geometry is only tested: where the trees and fences stand and what they hide, the true direction and distance, what a lean does to the angles, and the formula for coordinates. So are the errors in one face and the limits on accuracy, such as the 5 mm.

### Setting up
It's proved that:
- A fit is accepted just when its marks are placed as the protocol requires, and each sight is worked out to land within 10 mm of its mark. That's checked on every fit. Marks on one straight line are always refused, and no mark counts twice.
- Any movement of the tripod drops the sights and makes the setup invalid. Until a fit succeeds, each reply to a well-formed request says so, and none has a measurement's coordinates.
- Only a fit replaces a valid setup with another, and it has `moved` just when the station shifts by over 2 cm.

Working out the position, and where each sight lands, is only tested. So it's only tested that a fit with mark H or one wrong reflector is refused.

### Warnings
It's proved that:
- A new lock is `crowded` just when a second reflector is found within 2°. It's `relocked` whenever the tracker changes reflectors, or picks one up after coasting. Both last until a new lock or letting go.
- `mark_mismatch` and `setup_disputed` are given just when a sight is worked out to be over 2 cm out, as the protocol describes, and `on_mark` just when directions come from within 20 cm of a mark.
- An answer's warnings are in the order that the protocol gives.

Finding the reflectors in sight, choosing one, centering on it and starting to coast are only tested. So is the arithmetic behind the 2 cm, and that after a good setup 20 cm takes in every shot of a mark. A wrong reflector that stands alone gets no warning when it's locked, and apart from `on_mark`, nothing checks that the locked reflector is the one on the pole.

### Staking out
It's proved that:
- A shot has directions just when it has coordinates and a point is current. They're worked out from those coordinates, the station, the pole, and the point as it now stands.
- A peg only comes from a `PEG` of the current point, in both faces and under a valid setup. It's the pole's length below that shot, has its warnings, and as measured is within 10 mm of its point on the plan.
- Directions and pegs hold the pole's length that they were worked out with, and any caller can ask for the present one.
- Unless another caller is operating, `POLE` keeps just what it's given. So does `POINT` if the name is free and there's room, and `REVISE` if the point exists.
- An accepted `STAKE name` makes that point current. `STAKE` never moves a telescope that's locked or coasting, or when it's refused.
- A revision changes just its own point. It erases the peg just when that's now over 10 mm away on the plan, and then says where it was. Otherwise only `DROP` or another `PEG` of that point changes a peg.

It's only tested that `away`, `right` and `fill` mean what the protocol says, and that following them leads to within 10 mm of the point, even on the boundary. So are `SIM STEP`, where `STAKE` turns to, and that `DROP` removes the point and its peg. So are which points `PEGS` lists as pegged, the `fill` in `PEGS name`, and that each line with `fill` has `pole` after it. That `STAKE` and `PEG` are refused just for the reasons listed is proved of the functions that decide it, but that the caller gets their decision unchanged is only tested.

### Taking turns
It's proved that:
- Apart from `SIM`, only the operator's requests change the telescope, the sights or the setup.
- The points, the pegs, the pole and the current point only change at the operator's request, and never on a refusal.
- The operator keeps its turn until that's released, and `ERR busy` is only given during another's turn.

That hanging up releases the turn is only tested.

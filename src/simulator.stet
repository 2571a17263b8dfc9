// The one instrument that all callers share, and whose turn it is to operate it. Without turns, one
// caller could swing the telescope between another's search and measurement.
import ./angles
import ./commands
import ./replies { Reply }
import ./requests { Request }
import ./resection { Sight }
import ./stakeout { DesignPoint, Stakeout }
import ./station { Station }
import ./telescope
import ./warnings

pub type CallerId = distinct Int

pub type Simulator {
  pub readonly station: Station,
  stakeout: Stakeout = Stakeout(),
  operator: CallerId? = none,
  callers_so_far: Int = 0,
}
  // Between requests, nothing clears a warning, moves the tripod or changes the setup.
  claim every method except [run] {
    telescope.keeps_doubts(old @station.telescope.lock, @station.telescope.lock)
      and identical(@station.world.tripod, old @station.world.tripod)
      and identical(@station.setup, old @station.setup)
      and identical(@station.sights, old @station.sights)
  }
  // Time and hang-ups leave the points, the pegs, the pole and the current point alone.
  claim every method except [run] { identical(@stakeout, old @stakeout) }
  // Neither time nor a newcomer ends a caller's turn.
  claim every method except [run, release] { @operator == old @operator }

pub fn Simulator.new(seed: Int) -> Simulator { Simulator { station: Station(seed) } }

pub fn Simulator.tick(edit self) { @station.tick() }

pub fn Simulator.admit(edit self) -> CallerId {
  @callers_so_far += 1
  CallerId(@callers_so_far)
}

pub fn Simulator.release(edit self, caller: CallerId) {
  claim @operator == if old @operator == caller { none } else { old @operator }

  if @operator == caller { @operator = none }
}

// Answers one request, if it's the caller's turn or needs none. The server calls this for every
// request and event, so the program's rules are claimed here. They're numbered as in NOTES.md, and
// those with no number follow, from README.md.
pub fn Simulator.run(edit self, caller: CallerId, request: Request) -> Reply {
  // ## Rules 1 and 2: Obstructions, and level

  // A distance is only given along a clear line, by a level instrument.
  claim if result.answer is :measured(_, _) { @station.has_clear_shot() }

  // A bump leaves at least the lean that was asked for.
  claim if request is :sim(:bump(tilt)) { @station.world.tripod.tilt >= tilt }

  // Only LEVEL brings it back to level.
  claim if old @station.world.tripod.tilt > 180 and request is not :level {
    @station.world.tripod.tilt > 180
  }

  // Angles say just when it's out of level.
  claim if result.answer is :aim(aim) {
    aim.warnings.has(:out_of_level) == (@station.world.tripod.tilt > 180)
  }

  // ## Rule 3: Badly placed marks

  // Only a fit gives a new valid setup.
  claim if @station.setup is :valid(_) and not identical(@station.setup, old @station.setup) {
    result.answer is :fitted(_, _)
  }

  // A fit is only accepted from well-placed marks.
  claim if result.answer is :fitted(_, _) { resection.are_well_placed(@station.sights) }

  // An accepted fit becomes the setup, and every sight lands on its mark under it.
  claim if result.answer is :fitted(change, _) {
    @station.setup is :valid(pose)
      and identical(pose, change.fit.pose)
      and resection.lands_on_marks(pose, @station.sights)
  }

  // A fit to well-placed marks is only refused if a sight misses its mark.
  claim if request is :fit and result.answer is not :busy and resection.are_sound(@station.sights) {
    result.answer is :fitted(_, _)
  }

  // A sight takes the place of that mark's last one, and of no other.
  claim if request is :sight(mark) and result.answer is :measured(shot, _) {
    identical(
      @station.sights,
      (old @station).sights.filter(sight => sight.mark != mark)
        + [Sight { mark, reading: shot.reading, distance: shot.distance }],
    )
  }

  // ## Rule 4: Bumps
  // Station's own claims say that any other movement of the tripod counts as one.

  // A bump makes the setup invalid, and drops the sights.
  claim if request is :sim(:bump(_)) { result.setup is :invalid and @station.sights.is_empty() }

  // Until a fit succeeds, an invalid setup stays so.
  claim if old @station.setup is :invalid and result.answer is not :fitted(_, _) {
    @station.setup is :invalid and result.setup is :invalid
  }

  // Every reply gives the setup as it now stands.
  claim identical(result.setup, @station.setup)

  // A measurement has coordinates just while the setup is valid.
  claim if result.answer is :measured(shot, _) {
    (shot.point is not none) == (result.setup is :valid(_))
  }

  // ## Rule 5: Two faces

  // Both faces give the true direction to 3 steps, or about 1".
  claim if request is (:measure(:both) | :sight(_) | :peg) and result.answer is :measured(shot, _) {
    @station.telescope.lock is some(lock)
      and angles.are_within(3, @station.world.true_direction(lock.target), shot.reading)
  }

  // ## Rule 6: Wrong reflectors

  // A new lock's crowding is judged against every reflector that echoes.
  claim if request is (:lock | :search(_)) and result.answer is not :busy {
    @station.telescope.tells_of_crowding(
      @station.world.echoes(),
      (old @station).telescope.pointing.face(),
      if request is :lock { :camera } else { :fan },
    )
  }

  // No other request clears a lock's warnings, or changes its target.
  claim if request is not (:lock | :search(_)) {
    telescope.keeps_doubts(old @station.telescope.lock, @station.telescope.lock)
  }

  // Angles have the lock's warnings.
  claim if result.answer is :aim(aim) and @station.telescope.lock is some(lock) {
    aim.warnings.has(:crowded) == lock.is_crowded
      and aim.warnings.has(:relocked) == lock.was_relocked
  }

  // So do measurements.
  claim if result.answer is :measured(measurement, _) and @station.telescope.lock is some(lock) {
    measurement.warnings.has(:crowded) == lock.is_crowded
      and measurement.warnings.has(:relocked) == lock.was_relocked
  }

  // A sight is warned of just when it's over 2 cm from the setup or from another sight.
  claim if request is :sight(mark) and result.answer is :measured(measurement, _) {
    sight = Sight { mark, reading: measurement.reading, distance: measurement.distance }
    measurement.warnings.has(:mark_mismatch)
      == warnings.is_mark_mismatch_spec(old @station.setup, old @station.sights, sight)
  }

  // Nothing but a sight has that warning.
  claim if result.answer is :aim(aim) { not aim.warnings.has(:mark_mismatch) }
  claim if request is not :sight(_) and result.answer is :measured(shot, _) {
    not shot.warnings.has(:mark_mismatch)
  }

  // ## Rule 7: Coordinates

  // They come from the setup, and from the angles and distance in the same reply.
  claim if result.answer is :measured(shot, _) and result.setup is :valid(pose) {
    identical(shot.point, some(pose.locate(shot.reading.offset(shot.distance))))
  }

  // ## Rule 8: Pegs
  // Stakeout's own claim says that every peg is within 10 mm of its point.

  // A peg only ever comes from a PEG of the current point.
  claim every name, point in @stakeout.points.value {
    point.peg is none
      or identical((old @stakeout).points.value.get(name), some(point))
      or (request is :peg and result.answer is :measured(_, _) and @stakeout.current == name)
      or (request is :revise(revised, _)
        and revised == name
        and identical((old @stakeout).points.value.get(name)?.peg, point.peg))
  }

  // PEG records the foot of a shot in both faces, under a valid setup.
  claim if request is :peg and result.answer is :measured(shot, _) {
    result.setup is :valid(_) and @stakeout.current is some(name) and @stakeout.records(name, shot)
  }

  // Until a point is dropped or revised it stays where it is, and only a new peg replaces its last.
  claim every name, was in (old @stakeout).points.value {
    (request is :drop(dropped) and dropped == name)
      or (request is :revise(revised, _) and revised == name)
      or (@stakeout.points.value.get(name) is some(now)
        and identical(now.position, was.position)
        and (identical(now.peg, was.peg) or (request is :peg and @stakeout.current == name)))
  }

  // ## Rules 9 and 10: Directions, and following them
  // That they lead to the point is only tested.

  // While a point is current, any shot with coordinates but a sight has directions. No other does.
  claim if result.answer is :measured(shot, directions) {
    if result.setup is :valid(pose) and @stakeout.current is not none and request is not :sight(_) {
      @stakeout.directs(shot, directions, pose.position)
    } else {
      directions is none
    }
  }

  // No directions come unwarned from within 20 cm of a mark, and nothing else has that warning.
  claim if result.answer is :measured(shot, directions) {
    shot.warnings.has(:on_mark)
      == (directions is not none and shot.point is some(point) and warnings.is_on_mark_spec(point))
  }

  // Angles have no directions to warn of.
  claim if result.answer is :aim(aim) { not aim.warnings.has(:on_mark) }

  // ## Rule 11: Revised coordinates

  // A point that exists can always be revised. It keeps its peg just when that's still on it.
  claim if request is :revise(name, position) and result.answer is not :busy {
    if (old @stakeout).points.value.get(name) is some(was) {
      @stakeout.points.value.get(name) is some(now)
        and identical(now.position, position)
        and if was.peg is some(peg) and not now.allows_peg_at_spec(peg.foot) {
          now.peg is none and result.answer is :erased(_)
        } else {
          identical(now.peg, was.peg) and result.answer is :done
        }
    } else {
      result.answer is :refused(:stakeout(:no_such_point))
    }
  }

  // PEGS gives a point as it now stands.
  claim if request is :peg_of(name) and result.answer is :record(_, point) {
    identical(@stakeout.points.value.get(name), some(point))
  }

  // ## Rule 12: Other points
  // Rule 8's last claim says that they and their pegs stay as they are, and the first under
  // "The stakeout" that a refused revision changes nothing.

  // A revision leaves the points in their order, and doesn't touch the instrument.
  claim if request is :revise(_, _) {
    @stakeout.points.value.keys() == (old @stakeout).points.value.keys()
      and identical(@station, old @station)
  }

  // ## Rule 13: Disputed setups

  // No coordinates but a sight's come unwarned while a kept sight is over 2 cm from its mark.
  claim if result.answer is :measured(shot, _) {
    shot.warnings.has(:setup_disputed)
      == (request is not :sight(_)
        and result.setup is :valid(pose)
        and any sight in @station.sights { pose.residual(sight) > 0.02 })
  }

  // Angles don't depend on the setup.
  claim if result.answer is :aim(aim) { not aim.warnings.has(:setup_disputed) }

  // Whatever shifts a valid setup's station by over 2 cm says how far, and nothing else does.
  claim if old @station.setup is :valid(was) and @station.setup is :valid(now) {
    shift = (now.position - was.position).length()
    if result.answer is :fitted(change, _) {
      if shift > 0.02 { identical(change.moved, some(shift)) } else { change.moved is none }
    } else {
      identical(now, was)
    }
  }

  // Without a valid setup before it, a fit has moved nothing.
  claim if old @station.setup is not :valid(_) and result.answer is :fitted(change, _) {
    change.moved is none
  }

  // ## Rule 14: Poles
  // `records` and `directs`, in rules 8 and 9, say that pegs and directions hold the length.

  // POLE keeps the length that it's given.
  claim if request is :pole(length) and result.answer is not :busy {
    identical(@stakeout.pole, length)
  }

  // Nothing else changes it.
  claim identical(@stakeout.pole, old @stakeout.pole) or request is :pole(_)

  // Any caller can read it, and that takes no turn.
  claim if request is :present_pole {
    result.answer is :pole(length)
      and identical(length, @stakeout.pole)
      and @operator == old @operator
  }

  // ## Rule 15: Erased pegs

  // Unless its point is dropped, no peg goes off the record without the reply saying where it was.
  claim every name, was in (old @stakeout).points.value {
    if was.peg is some(peg) and @stakeout.points.value.get(name)?.peg is none {
      (request is :drop(dropped) and dropped == name)
        or (result.answer is :erased(foot) and identical(foot, peg.foot))
    }
  }

  // ## Turns

  // Short of a trainer's intervention, a caller that disturbs the instrument has the turn after it.
  claim if request is not :sim(_) and @operator != caller {
    identical(@station.telescope, old @station.telescope)
      and identical(@station.setup, old @station.setup)
      and identical(@station.sights, old @station.sights)
  }

  // Nobody can take another's turn, and so nobody can disturb the operator's work.
  claim if old @operator is some(operator) and operator != caller { @operator == operator }

  // The operator gives up its turn only by asking.
  claim if old @operator == caller { (@operator == caller) == (request is not :release) }

  // A caller is only told that it's busy during another's turn.
  claim if result.answer is :busy { old @operator is some(operator) and operator != caller }

  // ## Good shots

  // A good shot is never refused, unless it's another caller's turn.
  claim if request is :measure(faces) and (old @station).is_ready_for(faces) {
    result.answer is :measured(_, _)
      or (faces is :both and old @operator is some(operator) and operator != caller)
  }

  // Nor is a good sight.
  claim if request is :sight(_) and (old @station).is_ready_for(:both) {
    result.answer is (:measured(_, _) | :busy)
  }

  // ## The order of warnings

  // They come in the order that README.md promises, and none comes twice.
  claim if result.answer is :aim(aim) { warnings.are_in_order(aim.warnings) }
  claim if result.answer is :measured(shot, _) { warnings.are_in_order(shot.warnings) }

  // ## The stakeout

  // It only changes when the operator asks for that, and isn't refused.
  claim identical(@stakeout, old @stakeout)
    or (request is (:point(_, _)
        | :revise(_, _)
        | :drop(_)
        | :pole(_)
        | :stake(_)
        | :stake_none
        | :peg)
      and @operator == caller
      and result.answer is not (:refused(_) | :busy))

  // A point is kept as it's given.
  claim if request is :point(name, position) and result.answer is not :busy {
    before = (old @stakeout).points.value
    (before.has(name) or before.size >= 500)
      or identical(@stakeout.points.value.get(name), some(DesignPoint { position }))
  }

  // A STAKE that isn't refused makes its point current.
  claim if request is :stake(name) and result.answer is not (:busy | :refused(_)) {
    @stakeout.current == name
  }

  // Only STAKE and DROP change which point is current.
  claim @stakeout.current == old @stakeout.current
    or request is (:stake(_) | :stake_none | :drop(_))

  // STAKE never takes the telescope off a target, and doesn't move it if it's refused.
  claim if request is :stake(_) {
    identical(@station.telescope, old @station.telescope)
      or (result.answer is :aim(_) and old @station.telescope.lock is none)
  }

  // ## The code

  if request is :release { @release(caller) }
  if operates(request) {
    if @operator is some(operator) and operator != caller {
      return Reply { answer: :busy, setup: @station.setup }
    }

    @operator = caller
  }

  commands.run(edit @station, edit @stakeout, request)
}

// Whether a request moves the instrument or changes its setup or the stakeout.
fn operates(request: Request) -> Bool {
  match request {
    :turn(_) | :flip | :lock | :search(_) | :measure(:both) | :level => true
    :sight(_) | :forget(_) | :forget_all | :fit => true
    :point(_, _) | :revise(_, _) | :drop(_) => true
    :pole(_) | :stake(_) | :stake_none | :peg => true
    :present_pole | :pegs | :peg_of(_) => false
    :marks | :angles | :measure(:current) | :track(_) | :tilt | :release | :sim(_) => false
  }
}

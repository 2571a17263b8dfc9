// The one instrument that all callers share, and whose turn it is to operate it. Without turns, one
// caller could swing the telescope between another's search and measurement.
import ./angles
import ./commands
import ./replies { Reply }
import ./requests { Request }
import ./resection { Sight }
import ./stakeout { DesignPoint, Stakeout }
import ./station { Station }
import ./telescope
import ./warnings

pub type CallerId = distinct Int

pub type Simulator {
  pub readonly station: Station,
  stakeout: Stakeout = Stakeout(),
  operator: CallerId? = none,
  callers_so_far: Int = 0,
}
  // Between requests, nothing clears a warning, moves the tripod or changes the setup.
  claim every method except [run] {
    telescope.keeps_doubts(old @station.telescope.lock, @station.telescope.lock)
      and identical(@station.world.tripod, old @station.world.tripod)
      and identical(@station.setup, old @station.setup)
      and identical(@station.sights, old @station.sights)
  }
  // Time and hang-ups leave the points, the pegs, the pole and the current point alone.
  claim every method except [run] { identical(@stakeout, old @stakeout) }
  // Neither time nor a newcomer ends a caller's turn.
  claim every method except [run, release] { @operator == old @operator }

pub fn Simulator.new(seed: Int) -> Simulator { Simulator { station: Station(seed) } }

pub fn Simulator.tick(edit self) { @station.tick() }

pub fn Simulator.admit(edit self) -> CallerId {
  @callers_so_far += 1
  CallerId(@callers_so_far)
}

pub fn Simulator.release(edit self, caller: CallerId) {
  claim @operator == if old @operator == caller { none } else { old @operator }

  if @operator == caller { @operator = none }
}

pub fn Simulator.run(edit self, caller: CallerId, request: Request) -> Reply {
  // Short of a trainer's intervention, nobody can disturb the operator's work.
  claim if old @operator is some(operator) and operator != caller and request is not :sim(_) {
    identical(@station.telescope, old @station.telescope)
      and identical(@station.setup, old @station.setup)
      and identical(@station.sights, old @station.sights)
  }

  // Whoever does disturb it has the turn from then on, and gives that up only by asking.
  claim if request is not :sim(_) and @operator != caller {
    identical(@station.telescope, old @station.telescope)
      and identical(@station.setup, old @station.setup)
      and identical(@station.sights, old @station.sights)
  }

  claim if old @operator == caller { (@operator == caller) == (request is not :release) }
  claim if old @operator is some(operator) and operator != caller { @operator == operator }
  claim if result.answer is :busy { old @operator is some(operator) and operator != caller }

  claim identical(result.setup, @station.setup)
  claim if request is :sim(:bump(tilt)) {
    result.setup is :invalid and @station.sights.is_empty() and @station.world.tripod.tilt >= tilt
  }

  claim if old @station.world.tripod.tilt > 180 and request is not :level {
    @station.world.tripod.tilt > 180
  }

  // A good shot is never refused, unless it's another caller's turn.
  claim if request is :measure(faces) and (old @station).is_ready_for(faces) {
    result.answer is :measured(_, _)
      or (faces is :both and old @operator is some(operator) and operator != caller)
  }

  claim if request is :sight(_) and (old @station).is_ready_for(:both) {
    result.answer is (:measured(_, _) | :busy)
  }

  // A sight takes the place of that mark's last one, and of no other.
  claim if request is :sight(mark) and result.answer is :measured(shot, _) {
    identical(
      @station.sights,
      (old @station).sights.filter(sight => sight.mark != mark)
        + [Sight { mark, reading: shot.reading, distance: shot.distance }],
    )
  }

  // A position only ever comes from a fit to well-placed marks.
  claim if result.answer is :fitted(_, _) { resection.are_well_placed(@station.sights) }
  claim if result.answer is :fitted(change, _) {
    @station.setup is :valid(pose)
      and identical(pose, change.fit.pose)
      and resection.lands_on_marks(pose, @station.sights)
  }

  claim if @station.setup is :valid(_) and not identical(@station.setup, old @station.setup) {
    result.answer is :fitted(_, _)
  }

  // A fit to well-placed marks is only refused if a sight misses its mark.
  claim if request is :fit and result.answer is not :busy and resection.are_sound(@station.sights) {
    result.answer is :fitted(_, _)
  }

  // Until a fit succeeds, an invalid setup stays so, and every reply says it.
  claim if old @station.setup is :invalid and result.answer is not :fitted(_, _) {
    @station.setup is :invalid and result.setup is :invalid
  }

  claim if result.answer is :measured(measurement, _) {
    @station.has_clear_shot() and (measurement.point is not none) == (result.setup is :valid(_))
  }

  claim if result.answer is :measured(shot, _) and result.setup is :valid(pose) {
    identical(shot.point, some(pose.locate(shot.reading.offset(shot.distance))))
  }

  claim if result.answer is :measured(measurement, _) and @station.telescope.lock is some(lock) {
    measurement.warnings.has(:crowded) == lock.is_crowded
      and measurement.warnings.has(:relocked) == lock.was_relocked
  }

  claim if result.answer is :aim(aim) and @station.telescope.lock is some(lock) {
    aim.warnings.has(:crowded) == lock.is_crowded
      and aim.warnings.has(:relocked) == lock.was_relocked
  }

  // A new lock's crowding is judged against every reflector that echoes.
  claim if request is (:lock | :search(_)) and result.answer is not :busy {
    @station.telescope.tells_of_crowding(
      @station.world.echoes(),
      (old @station).telescope.pointing.face(),
      if request is :lock { :camera } else { :fan },
    )
  }

  claim if result.answer is :aim(aim) {
    aim.warnings.has(:out_of_level) == (@station.world.tripod.tilt > 180)
  }

  claim if request is (:measure(:both) | :sight(_) | :peg) and result.answer is :measured(shot, _) {
    @station.telescope.lock is some(lock)
      and angles.are_within(3, @station.world.true_direction(lock.target), shot.reading)
  }

  claim if request is :sight(mark) and result.answer is :measured(measurement, _) {
    sight = Sight { mark, reading: measurement.reading, distance: measurement.distance }
    measurement.warnings.has(:mark_mismatch)
      == warnings.is_mark_mismatch_spec(old @station.setup, old @station.sights, sight)
  }

  // Warnings come in the order that README.md promises, and none comes twice.
  claim if result.answer is :aim(aim) { warnings.are_in_order(aim.warnings) }
  claim if result.answer is :measured(shot, _) { warnings.are_in_order(shot.warnings) }

  // No coordinates but a sight's come unwarned while a kept sight is over 2 cm from its mark.
  claim if result.answer is :measured(shot, _) {
    shot.warnings.has(:setup_disputed)
      == (request is not :sight(_)
        and result.setup is :valid(pose)
        and any sight in @station.sights { pose.residual(sight) > 0.02 })
  }

  // No directions come unwarned from within 20 cm of a mark.
  claim if result.answer is :measured(shot, directions) {
    shot.warnings.has(:on_mark)
      == (directions is not none and shot.point is some(point) and warnings.is_on_mark_spec(point))
  }

  claim if result.answer is :aim(aim) {
    not aim.warnings.has(:setup_disputed) and not aim.warnings.has(:on_mark)
  }

  // Whatever shifts a valid setup's station by over 2 cm says how far, and nothing else does.
  claim if old @station.setup is :valid(was) and @station.setup is :valid(now) {
    shift = (now.position - was.position).length()
    if result.answer is :fitted(change, _) {
      if shift > 0.02 { identical(change.moved, some(shift)) } else { change.moved is none }
    } else {
      identical(now, was)
    }
  }

  claim if old @station.setup is not :valid(_) and result.answer is :fitted(change, _) {
    change.moved is none
  }

  // No other request clears a lock's warnings, or changes its target.
  claim if request is not (:lock | :search(_)) {
    telescope.keeps_doubts(old @station.telescope.lock, @station.telescope.lock)
  }

  // The stakeout only changes when the operator asks for that, and isn't refused.
  claim identical(@stakeout, old @stakeout)
    or (request is (:point(_, _)
        | :revise(_, _)
        | :drop(_)
        | :pole(_)
        | :stake(_)
        | :stake_none
        | :peg)
      and @operator == caller
      and result.answer is not (:refused(_) | :busy))
  claim identical(@stakeout.pole, old @stakeout.pole) or request is :pole(_)
  claim @stakeout.current == old @stakeout.current
    or request is (:stake(_) | :stake_none | :drop(_))

  // A point and a pole are kept as they're given.
  claim if request is :point(name, position) and result.answer is not :busy {
    before = (old @stakeout).points.value
    (before.has(name) or before.size >= 500)
      or identical(@stakeout.points.value.get(name), some(DesignPoint { position }))
  }

  claim if request is :pole(length) and result.answer is not :busy {
    identical(@stakeout.pole, length)
  }

  // Any caller can read the pole's length, and that takes no turn.
  claim if request is :present_pole {
    result.answer is :pole(length)
      and identical(length, @stakeout.pole)
      and @operator == old @operator
  }

  claim if request is :stake(name) and result.answer is not (:busy | :refused(_)) {
    @stakeout.current == name
  }

  // A point that exists can always be revised. It keeps its peg just when that's still on it.
  claim if request is :revise(name, position) and result.answer is not :busy {
    if (old @stakeout).points.value.get(name) is some(was) {
      @stakeout.points.value.get(name) is some(now)
        and identical(now.position, position)
        and if was.peg is some(peg) and not now.allows_peg_at_spec(peg.foot) {
          now.peg is none and result.answer is :erased(_)
        } else {
          identical(now.peg, was.peg) and result.answer is :done
        }
    } else {
      result.answer is :refused(:stakeout(:no_such_point))
    }
  }

  // A revision leaves the points in their order, and doesn't touch the instrument.
  claim if request is :revise(_, _) {
    @stakeout.points.value.keys() == (old @stakeout).points.value.keys()
      and identical(@station, old @station)
  }

  // PEGS gives a point as it now stands.
  claim if request is :peg_of(name) and result.answer is :record(_, point) {
    identical(@stakeout.points.value.get(name), some(point))
  }

  // A peg only ever comes from a PEG of the current point, in both faces and under a valid setup.
  claim every name, point in @stakeout.points.value {
    point.peg is none
      or identical((old @stakeout).points.value.get(name), some(point))
      or (request is :peg and result.answer is :measured(_, _) and @stakeout.current == name)
      or (request is :revise(revised, _)
        and revised == name
        and identical((old @stakeout).points.value.get(name)?.peg, point.peg))
  }

  claim if request is :peg and result.answer is :measured(shot, _) {
    result.setup is :valid(_) and @stakeout.current is some(name) and @stakeout.records(name, shot)
  }

  // Until a point is dropped or revised it stays where it is, and only a new peg replaces its last.
  claim every name, was in (old @stakeout).points.value {
    (request is :drop(dropped) and dropped == name)
      or (request is :revise(revised, _) and revised == name)
      or (@stakeout.points.value.get(name) is some(now)
        and identical(now.position, was.position)
        and (identical(now.peg, was.peg) or (request is :peg and @stakeout.current == name)))
  }

  // Unless its point is dropped, no peg goes off the record without the reply saying where it was.
  claim every name, was in (old @stakeout).points.value {
    if was.peg is some(peg) and @stakeout.points.value.get(name)?.peg is none {
      (request is :drop(dropped) and dropped == name)
        or (result.answer is :erased(foot) and identical(foot, peg.foot))
    }
  }

  // While a point is current, any shot with coordinates but a sight has directions. No other does.
  claim if result.answer is :measured(shot, directions) {
    if result.setup is :valid(pose) and @stakeout.current is not none and request is not :sight(_) {
      @stakeout.directs(shot, directions, pose.position)
    } else {
      directions is none
    }
  }

  // STAKE never takes the telescope off a target, and doesn't move it if it's refused.
  claim if request is :stake(_) {
    identical(@station.telescope, old @station.telescope)
      or (result.answer is :aim(_) and old @station.telescope.lock is none)
  }

  if request is :release { @release(caller) }
  if operates(request) {
    if @operator is some(operator) and operator != caller {
      return Reply { answer: :busy, setup: @station.setup }
    }

    @operator = caller
  }

  commands.run(edit @station, edit @stakeout, request)
}

// Whether a request moves the instrument or changes its setup or the stakeout.
fn operates(request: Request) -> Bool {
  match request {
    :turn(_) | :flip | :lock | :search(_) | :measure(:both) | :level => true
    :sight(_) | :forget(_) | :forget_all | :fit => true
    :point(_, _) | :revise(_, _) | :drop(_) => true
    :pole(_) | :stake(_) | :stake_none | :peg => true
    :present_pole | :pegs | :peg_of(_) => false
    :marks | :angles | :measure(:current) | :track(_) | :tilt | :release | :sim(_) => false
  }
}

// Carries out requests. Nothing here waits.
import ./replies { Answer, Reply }
import ./requests { Intervention, Request }
import ./stakeout { DirectedShot, Stakeout, StakeoutRefusal }
import ./station { Station, StationRefusal }
import ./trainer

pub fn run(edit station: Station, edit stakeout: Stakeout, request: Request) -> Reply {
  answer = carry_out(edit station, edit stakeout, request) catch refusal {
    match refusal {
      StationRefusal(reason) => Answer.refused(:station(reason))
      StakeoutRefusal(reason) => Answer.refused(:stakeout(reason))
    }
  }

  Reply { answer, setup: station.setup }
}

fn carry_out(edit station: Station, edit stakeout: Stakeout, request: Request) -> Answer
    fails StationRefusal | StakeoutRefusal {
  match request {
    :marks => :marks
    :angles => :aim(station.aim())
    :turn(reading) => {
      station.turn_to(reading)
      :aim(station.aim())
    }
    :flip => {
      station.flip()
      :aim(station.aim())
    }
    :lock => {
      station.lock_nearest()
      :aim(station.aim())
    }
    :search(sweep) => {
      station.search(sweep)
      :aim(station.aim())
    }
    :measure(faces) => measured(stakeout.measure(faces, edit station))
    :track(_) | :release => :done  // These concern the caller, and not the instrument.
    :tilt => :tilt(station.world.tripod.tilt, station.world.tripod.is_level())
    :level => {
      station.level()
      :done
    }
    :sight(mark) => :measured(station.sight(mark), none)
    :forget(mark) => {
      station.forget(mark)
      :done
    }
    :forget_all => {
      station.forget_all()
      :done
    }
    :fit => {
      change = station.fit() catch problem { return :bad_fit(problem) }
      :fitted(change, station.sights.map(sight => sight.mark))
    }
    :point(name, position) => {
      stakeout.add(name, position)
      :done
    }
    :revise(name, position) => {
      erased = stakeout.revise(name, position)
      if erased is some(peg) { :erased(peg.foot) } else { :done }
    }
    :drop(name) => {
      stakeout.drop(name)
      :done
    }
    :pole(length) => {
      stakeout.set_pole(length)
      :done
    }
    :present_pole => :pole(stakeout.pole)
    :stake(name) => {
      stakeout.choose(name, edit station)
      :aim(station.aim())
    }
    :stake_none => {
      stakeout.choose_none()
      :done
    }
    :peg => measured(stakeout.peg(edit station))
    :pegs => :progress(stakeout.names(is_pegged: true), stakeout.names(is_pegged: false))
    :peg_of(name) => :record(name, stakeout.point(name))
    :sim(intervention) => intervene(edit station, intervention)
  }
}

fn measured(take directed: DirectedShot) -> Answer { :measured(directed.shot, directed.directions) }

fn intervene(edit station: Station, intervention: Intervention) -> Answer fails StationRefusal {
  match intervention {
    :bump(tilt) => station.bump(tilt)
    :place(spot) => station.place(spot)
    :walk(route) => station.send_assistant(route)
    :step(away, right) => trainer.step_assistant(edit station, away, right)
    :truth => return :truth(trainer.truth_of(station))
  }

  :done
}

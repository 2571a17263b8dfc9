// Carries out requests. Nothing here waits.
import ./replies { Answer, Reply }
import ./requests { Request }
import ./station { Refusal, Station }

pub fn run(edit station: Station, request: Request) -> Reply {
  answer = carry_out(edit station, request) catch refusal { Answer.refused(refusal) }
  Reply { answer }
}

fn carry_out(edit station: Station, request: Request) -> Answer fails Refusal {
  match request {
    :marks => :marks
    :angles => :aim(station.aim())
    :turn(reading) => {
      station.turn_to(reading)
      :aim(station.aim())
    }
    :flip => {
      station.flip()
      :aim(station.aim())
    }
    :lock => {
      station.lock_nearest()
      :aim(station.aim())
    }
    :search(sweep) => {
      station.search(sweep)
      :aim(station.aim())
    }
    :measure(faces) => :measured(station.measure(faces))
  }
}

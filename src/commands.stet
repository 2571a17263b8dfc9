// Carries out requests. Nothing here waits.
import ./replies { Answer }
import ./requests { Request }

pub fn run(request: Request) -> Answer {
  match request {
    :marks => :marks
  }
}

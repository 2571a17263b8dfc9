// What a command answers, and how that's worded on the wire.
import ./angles { Angle, Reading, degree }
import ./marks { Mark, Point }
import ./station { Aim, Measurement, Refusal, Warning }
import ./world { Reflector, Tilt, Tripod }

// What's really so, for a trainer to check the field software against.
pub data Truth { tripod: Tripod, target: (Reflector, Point)? }

pub type Answer =
  | refused(Refusal)
  | marks
  | aim(Aim)
  | measured(Measurement)
  | done
  | tilt(seconds: Tilt, is_level: Bool)
  | truth(Truth)

pub data Reply { answer: Answer }

pub fn Reply.line(self) -> Text { @answer.words() }

fn Answer.words(self) -> Text {
  match self {
    :refused(refusal) => "ERR {refusal.name}"
    :marks => "OK {Mark.all.map(mark => "{mark.label()}={triple(mark.published())}").join(" ")}"
    :aim(aim) => "OK {circles(aim.reading)} target={aim.lock.name} {warning_field(aim.warnings)}"
    :measured(measurement) => "OK {measurement_fields(measurement)}"
    :done => "OK"
    :tilt(tilt, is_level) => "OK tilt={tilt} level={if is_level { "yes" } else { "no" }}"
    :truth(truth) => "OK {truth_fields(truth)}"
  }
}

fn truth_fields(truth: Truth) -> Text {
  var fields = pose_fields(truth.tripod.position, truth.tripod.heading)
  if truth.target is some((reflector, position)) {
    fields.add(" reflector={reflector.label()} point={triple(position)}")
  }

  fields
}

fn pose_fields(position: Point, heading: F64) -> Text {
  "station={triple(position)} heading={degrees(angles.from_radians(heading))}"
}

fn measurement_fields(measurement: Measurement) -> Text {
  face = match measurement.faces {
    :current => measurement.reading.face().name
    :both => "both"
  }

  fields = "{circles(measurement.reading)} sd={meters(measurement.distance)} face={face}"
  "{fields} {warning_field(measurement.warnings)}"
}

fn circles(reading: Reading) -> Text {
  "hz={degrees(reading.horizontal)} v={degrees(reading.vertical)}"
}

fn degrees(angle: Angle) -> Text { "{angle / degree}.{(angle % degree).zero_pad(4)}" }

fn warning_field(warnings: [Warning]) -> Text {
  if warnings.is_empty() { return "warn=none" }
  "warn={warnings.map(warning => warning.name).join(",")}"
}

// Adding zero turns -0.000 into 0.000.
fn meters(length: F64) -> Text { (length.round_to(3) + 0.0).to_fixed(3) }

expect meters(-0.0004) == "0.000"

fn triple(point: Point) -> Text { "{meters(point.x)},{meters(point.y)},{meters(point.z)}" }

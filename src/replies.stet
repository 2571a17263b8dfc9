// What a command answers, and how that's worded on the wire.
import ./angles { Angle, Reading, degree }
import ./marks { Mark, Point }
import ./station { Aim, Measurement, Refusal, Warning }

pub type Answer = refused(Refusal) | marks | aim(Aim) | measured(Measurement)

pub data Reply { answer: Answer }

pub fn Reply.line(self) -> Text { @answer.words() }

fn Answer.words(self) -> Text {
  match self {
    :refused(refusal) => "ERR {refusal.name}"
    :marks => "OK {Mark.all.map(mark => "{mark.label()}={triple(mark.published())}").join(" ")}"
    :aim(aim) => "OK {circles(aim.reading)} target={aim.lock.name} {warning_field(aim.warnings)}"
    :measured(measurement) => "OK {measurement_fields(measurement)}"
  }
}

fn measurement_fields(measurement: Measurement) -> Text {
  face = match measurement.faces {
    :current => measurement.reading.face().name
    :both => "both"
  }

  fields = "{circles(measurement.reading)} sd={meters(measurement.distance)} face={face}"
  "{fields} {warning_field(measurement.warnings)}"
}

fn circles(reading: Reading) -> Text {
  "hz={degrees(reading.horizontal)} v={degrees(reading.vertical)}"
}

fn degrees(angle: Angle) -> Text { "{angle / degree}.{(angle % degree).zero_pad(4)}" }

fn warning_field(warnings: [Warning]) -> Text {
  if warnings.is_empty() { return "warn=none" }
  "warn={warnings.map(warning => warning.name).join(",")}"
}

fn meters(length: F64) -> Text { length.to_fixed(3) }

fn triple(point: Point) -> Text { "{meters(point.x)},{meters(point.y)},{meters(point.z)}" }

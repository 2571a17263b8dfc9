// What a command answers, and how that's worded on the wire.
import ./angles { Angle, Reading, degree }
import ./marks { Mark, Point }
import ./resection { BadFit }
import ./setup { Setup, SetupChange }
import ./stakeout { DesignPoint, Directions, Name, PoleLength, StakeoutRefusal }
import ./station { Aim, Measurement, StationRefusal }
import ./trainer { Truth }
import ./warnings { Warning }
import ./world { Tilt }

pub type Refusal = station(StationRefusal) | stakeout(StakeoutRefusal)

spec fn Refusal.reason(self) -> Str {
  match self {
    :station(reason) => reason.name
    :stakeout(reason) => reason.name
  }
}

pub type Answer =
  | refused(Refusal)
  | busy
  | marks
  | aim(Aim)
  | measured(Measurement, Directions?)
  | done
  | tilt(seconds: Tilt, is_level: Bool)
  | fitted(change: SetupChange, marks: List<Mark>)
  | bad_fit(BadFit)
  | erased(foot: Point)
  | pole(PoleLength)
  | progress(pegged: List<Name>, left: List<Name>)
  | record(Name, DesignPoint)
  | truth(Truth)

pub data Reply { answer: Answer, setup: Setup }

pub fn Reply.line(self) -> Text {
  claim if @setup is :invalid { result.ends_with(" setup=invalid") }

  // A refusal gives its reason and the setup, so no distance can come with it.
  claim if @answer is :refused(refusal) {
    ["unset", "valid", "invalid"].any(setup => result == "ERR {refusal.reason()} setup={setup}")
  }

  // Every warning is sent.
  claim if @answer is :aim(aim) {
    every warning in aim.warnings { result.contains(warning.name) }
  }

  claim if @answer is :measured(measurement, _) {
    every warning in measurement.warnings { result.contains(warning.name) }
  }

  ending = match @setup {
    :unset => " setup=unset"
    :valid(_) => " setup=valid"
    :invalid => " setup=invalid"
  }

  @answer.words() + ending
}

fn Answer.words(self) -> Text {
  match self {
    :refused(:station(reason)) => "ERR {reason.name}"
    :refused(:stakeout(reason)) => "ERR {reason.name}"
    :busy => "ERR busy"
    :marks => "OK {Mark.all.map(mark => "{mark.label()}={triple(mark.published())}").join(" ")}"
    :aim(aim) => "OK {circles(aim.reading)} target={aim.lock.name} {warning_field(aim.warnings)}"
    :measured(measurement, directions) => "OK {measurement_fields(measurement, directions)}"
    :done => "OK"
    :tilt(tilt, is_level) => "OK tilt={tilt} level={if is_level { "yes" } else { "no" }}"
    :fitted(change, marks) => "OK {fit_fields(change, marks)}"
    :bad_fit(:too_few_marks) => "ERR too_few_marks"
    :bad_fit(:marks_in_line) => "ERR marks_in_line"
    :bad_fit(:narrow_view) => "ERR narrow_view"
    :bad_fit(:misfit(mark, residual)) => "ERR misfit {worst_fields(mark, residual)}"
    :erased(foot) => "OK erased={triple(foot)}"
    :pole(length) => "OK pole={meters(length)}"
    :progress(pegged, left) => "OK pegged={name_list(pegged)} left={name_list(left)}"
    :record(name, point) => "OK {record_fields(name, point)}"
    :truth(truth) => "OK {truth_fields(truth)}"
  }
}

fn fit_fields(change: SetupChange, marks: [Mark]) -> Text {
  SetupChange { fit, moved } = change
  pose = pose_fields(fit.pose.position, fit.pose.heading)
  labels = marks.map(mark => mark.label()).join(",")
  fields = "{pose} marks={labels} {worst_fields(fit.worst_mark, fit.worst_residual)}"
  if moved is some(shift) { "{fields} moved={meters(shift)}" } else { fields }
}

fn worst_fields(mark: Mark, residual: F64) -> Text {
  "worst={mark.label()} residual={meters(residual)}"
}

fn name_list(names: [Name]) -> Text {
  if names.is_empty() { "none" } else { names.join(",") }
}

fn record_fields(name: Name, point: DesignPoint) -> Text {
  design = "stake={name} design={triple(point.position)}"
  peg = point.peg else return "{design} peg=none"
  fill = fill_fields(point.fill_over(peg.foot), peg.pole)
  "{design} peg={triple(peg.foot)} {fill} {warning_field(peg.warnings)}"
}

fn truth_fields(truth: Truth) -> Text {
  var fields = pose_fields(truth.tripod.position, truth.tripod.heading)
  fields.add(" assistant={triple(truth.assistant)}")
  if truth.target is some((reflector, position)) {
    fields.add(" reflector={reflector.label()} point={triple(position)}")
  }

  fields
}

fn pose_fields(position: Point, heading: F64) -> Text {
  "station={triple(position)} heading={degrees(angles.from_radians(heading))}"
}

fn measurement_fields(measurement: Measurement, directions: Directions?) -> Text {
  face = match measurement.faces {
    :current => measurement.reading.face().name
    :both => "both"
  }

  var fields = "{circles(measurement.reading)} sd={meters(measurement.distance)} face={face}"
  if measurement.point is some(point) {
    fields.add(" point={triple(point)}")
    if directions is some(given) { fields.add(" {direction_fields(given)}") }
  }

  "{fields} {warning_field(measurement.warnings)}"
}

fn direction_fields(directions: Directions) -> Text {
  Directions { stake, away, right, fill, pole } = directions
  "stake={stake} away={meters(away)} right={meters(right)} {fill_fields(fill, pole)}"
}

fn fill_fields(fill: F64, pole: PoleLength) -> Text { "fill={meters(fill)} pole={meters(pole)}" }

fn circles(reading: Reading) -> Text {
  "hz={degrees(reading.horizontal)} v={degrees(reading.vertical)}"
}

fn degrees(angle: Angle) -> Text { "{angle / degree}.{(angle % degree).zero_pad(4)}" }

fn warning_field(warnings: [Warning]) -> Text {
  claim every warning in warnings { result.contains(warning.name) }

  if warnings.is_empty() { return "warn=none" }
  "warn={warnings.map(warning => warning.name).join(",")}"
}

// Adding zero turns -0.000 into 0.000.
fn meters(length: F64) -> Text { (length.round_to(3) + 0.0).to_fixed(3) }

expect meters(-0.0004) == "0.000"

fn triple(point: Point) -> Text { "{meters(point.x)},{meters(point.y)},{meters(point.z)}" }

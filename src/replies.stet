// What a command answers, and how that's worded on the wire.
import ./marks { Mark, Point }

pub type Answer = marks

pub fn Answer.line(self) -> Text {
  match self {
    :marks => "OK {Mark.all.map(mark => "{mark.label()}={triple(mark.published())}").join(" ")}"
  }
}

fn meters(length: F64) -> Text { length.to_fixed(3) }

fn triple(point: Point) -> Text { "{meters(point.x)},{meters(point.y)},{meters(point.z)}" }

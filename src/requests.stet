// Reads a caller's line as a request.

pub type Request = marks

pub type BadLine = unknown_command | bad_argument

// The words may be in either case.
pub fn parse(line: Str) -> Request fails BadLine {
  lowered = line.lower_ascii()
  words = lowered.words().list()
  verb = words.first() else fail BadLine.unknown_command
  arguments = words[1..]
  request = match verb {
    "marks" => alone(:marks, arguments)
    else => fail BadLine.unknown_command
  }

  request else fail BadLine.bad_argument
}

fn alone(take request: Request, arguments: [Str]) -> Request? {
  if arguments.is_empty() { request } else { none }
}

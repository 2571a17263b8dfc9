// Jobs that the tests of several modules do with a Station.
import ./marks { Mark }
import ./station { Station }
import ./warnings { Warning }
import ./world { Reflector }

// Locks onto a reflector, by an aim that only a test could know.
pub fn find(edit station: Station, reflector: Reflector) {
  echo = station.world.echo(reflector) else panic("{reflector} is hidden")
  station.turn_to(echo.face_one)
  station.lock_nearest()
}

// Sights each mark, and returns all the warnings.
pub fn sight_all(edit station: Station, marks: [Mark]) -> List<Warning> {
  marks.flat_map(mark => {
    find(edit station, :mark(mark))
    station.sight(mark).warnings
  })
}

pub fn finish_walk(edit station: Station) {
  while station.world.assistant.is_walking() { station.tick() }
}

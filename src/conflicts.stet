// Finds the dated lines that are right by themselves, but conflict with an earlier line of the log.
import ./equipment { Link, Serial }
import ./events { Placing, Visit }
import ./lines { FileLine, Line }
import ./measures { Measure }

// What later lines have to agree with. Each `add_` method fails if its line doesn't.
pub type EarlierLines {
  calibrations: Map<(Link, Moment), FileLine> = Map(),

  // For each file, subject and day in UTC, the first line whose time is after midnight.
  first_timed: Map<(Text, Subject, Int), FileLine> = Map(),

  // The values that placings have given, by station, time, sensor and setting.
  placings: Map<(Text, Moment, Serial, PlacingSetting), List<Given>> = Map(),
}

type Subject = station(Text) | path(Link)
type PlacingSetting = azimuth | depth

data Given { written_at: FileLine, value: Measure }

const seconds_in_day = 86_400

pub fn EarlierLines.new() -> EarlierLines { EarlierLines {} }

pub fn EarlierLines.add_calibration(edit self, line: Line, time: Moment, link: Link) {
  if @calibrations.get((link, time)) is some(other) {
    fail line.mistake("{link} already has a calibration for this time, at {other}")
  }

  @check_order_in_day(line, time, :path(link))
  @calibrations[(link, time)] = line.written_at
}

pub fn EarlierLines.add_visit(edit self, line: Line, visit: Visit) {
  @check_order_in_day(line, visit.time, :station(visit.station))
}

// A date alone means midnight, so it would be replayed before a timed line that's written above it.
fn EarlierLines.check_order_in_day(edit self, line: Line, time: Moment, take subject: Subject) {
  key = (line.written_at.file, subject, time.seconds().floor_div(seconds_in_day))
  first = @first_timed.get(key) else {
    if time.seconds() % seconds_in_day != 0 { @first_timed[key] = line.written_at }
    return
  }

  // The timed line can be further down if the file is given twice.
  if has_date_alone(line) and first.line < line.written_at.line {
    problem = "a date alone means midnight, which is before the {line.keyword.name} at {first}"
    fail line.mistake("{problem}, so give this one a time of day")
  }
}

// A visit and a calibration both begin with their time.
fn has_date_alone(line: Line) -> Bool { not line.operands[0].has('T') }

// Of two placings for one time the later wins, so between files their order would decide.
pub fn EarlierLines.add_placing(
  edit self,
  line: Line,
  visit: Visit,
  serial: Serial,
  placing: Placing,
) {
  var problems = List<Text>()
  for setting in PlacingSetting.all {
    value = setting.value_in(placing) else continue
    edit earlier = @placings.get_or_insert((visit.station, visit.time, serial, setting), [])
    file = line.written_at.file
    if earlier.first_where(it => it.written_at.file != file and it.value != value) is some(other) {
      name = setting.name
      problems.push(
        "{name}={value} here, but {name}={other.value} for the same time at {other.written_at}"
      )
    }

    // Any number differs from one of two, so keeping more from a file would only slow the search.
    own = earlier.filter(it => it.written_at.file == file)
    if own.size < 2 and own.all(it => it.value != value) {
      earlier.push(Given { written_at: line.written_at, value })
    }
  }

  if not problems.is_empty() {
    fail line.mistake("{serial} is given {problems.join(", and ")}")
  }
}

fn PlacingSetting.value_in(self, placing: Placing) -> Measure? {
  match self {
    :azimuth => placing.azimuth
    :depth => placing.depth
  }
}

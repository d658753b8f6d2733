// The dated part of a log: calibrations, and the steps of each visit.
import ./catalog { Catalog }
import ./directions { Azimuth }
import ./equipment { Link, Serial }
import ./lines { Line, Place }
import ./measures { Measure }
import ./numbers { Number }
import ./site { Recording }

pub type Step =
  | install(Serial)
  | remove(Serial)
  | swap(outgoing: Serial, incoming: Serial)
  | place(Serial, Placing)
  | plug(source: Link, target: Link)
  | unplug(source: Link, target: Link)
  | record(channel: Text, Recording)
  | stop(channel: Text)

// What's left out stays as it was.
pub data Placing { azimuth: Azimuth?, depth: Measure? }

pub type Action = calibrate(Link, gain: Number) | work(station: Text, Step)

pub data Event { time: Moment, place: Place, note: Text?, action: Action }

data Visit { time: Moment, station: Text, note: Text? }

type Subject = station(Text) | path(Link)

// For each file, subject and day in UTC, the first line whose time is after midnight.
type TimedLines = Map<(Text, Subject, Int), Place>

// The azimuths or depths that placings have given, by station, time, sensor and setting.
type Placed = Map<(Text, Moment, Serial, Text), List<Given>>

data Given { place: Place, value: Measure }

const seconds_in_day = 86_400

// Returns the events in order of time. Those with the same time stay in the order of the log.
pub fn read(log: [Line], catalog: Catalog) -> List<Event> {
  claim if succeeds { are_in_order(result) }

  var events = List<Event>(), calibrated_at = Map<(Link, Moment), Place>()
  var timed = TimedLines(), placed = Placed()

  // If a visit's own line has a mistake, `visit` is none, but its steps aren't blamed for that.
  var visit: Visit? = none, file_of_visit: Text? = none
  lines.read_each(log, line => match line.keyword {
    :sensor | :amplifier | :recorder | :instrument | :station => file_of_visit = none
    :calibration => {
      file_of_visit = none
      events.push(read_calibration(line, catalog, edit calibrated_at, edit timed))
    }
    :visit => {
      file_of_visit = line.place.file
      visit = none
      visit = read_visit(line, catalog, edit timed)
    }
    :install | :remove | :swap | :place | :plug | :unplug | :record | :stop => {
      if file_of_visit != line.place.file {
        fail line.mistake("{line.keyword.name} has to follow a visit, or another of its steps")
      }

      for step in read_steps(line, catalog) {
        Visit { time, station, note } = visit else break
        if step is :place(serial, placing) {
          check_other_files(line, station, time, serial, placing, edit placed)
        }

        events.push(Event { time, place: line.place, note, action: :work(station, step) })
      }
    }
  })

  events.sort_by_int(event => event.time.micros())
  events
}

pub spec fn are_in_order(events: [Event]) -> Bool {
  every later in 0..events.size {
    every earlier in 0..later { events[earlier].time <= events[later].time }
  }
}

fn read_calibration(
  line: Line,
  catalog: Catalog,
  edit calibrated_at: Map<(Link, Moment), Place>,
  edit timed: TimedLines,
) -> Event {
  [time_word, link_word] = line.operands else fail line.misuse()
  time = line.time(time_word)
  link = catalog.link(line, link_word)
  action = Action.calibrate(link, line.number("gain"))
  if calibrated_at.get((link, time)) is some(place) {
    fail line.mistake("{link} already has a calibration for this time, at {place}")
  }

  check_order_in_day(line, time_word, time, :path(link), edit timed)
  calibrated_at[(link, time)] = line.place
  Event { time, place: line.place, note: line.settings.get("note"), action }
}

fn read_visit(line: Line, catalog: Catalog, edit timed: TimedLines) -> Visit {
  [time_word, station_word] = line.operands else fail line.misuse()
  time = line.time(time_word)
  station = catalog.station_code(line, station_word)
  check_order_in_day(line, time_word, time, :station(station), edit timed)
  Visit { time, station, note: line.settings.get("note") }
}

// A date alone means midnight, so it would be replayed before a timed line that's written above it.
fn check_order_in_day(
  line: Line,
  time_word: Str,
  time: Moment,
  take subject: Subject,
  edit timed: TimedLines,
) {
  key = (line.place.file, subject, time.seconds().floor_div(seconds_in_day))
  first = timed.get(key) else {
    if time.seconds() % seconds_in_day != 0 { timed[key] = line.place }
    return
  }

  // The timed line can be further down if the file is given twice.
  if not time_word.has('T') and first.line < line.place.line {
    problem = "a date alone means midnight, which is before the {line.keyword.name} at {first}"
    fail line.mistake("{problem}, so give this one a time of day")
  }
}

fn read_steps(line: Line, catalog: Catalog) -> List<Step> {
  words = line.operands
  match (line.keyword, words[..]) {
    (:install, [_, ..]) => words.map(word => Step.install(catalog.serial(line, word)))
    (:remove, [_, ..]) => words.map(word => Step.remove(catalog.serial(line, word)))
    (:stop, [_, ..]) => words.map(word => Step.stop(word))
    (:swap, [outgoing, incoming]) => [read_swap(line, catalog, outgoing, incoming)]
    (:place, [serial]) => [read_placing(line, catalog, serial)]
    (:plug, [from, to]) => [:plug(read_output(line, catalog, from), read_input(line, catalog, to))]
    (:unplug, [from, to]) => {
      [:unplug(read_output(line, catalog, from), read_input(line, catalog, to))]
    }
    (:record, [channel, link]) => [:record(line.name(channel), read_recording(line, catalog, link))]
    else => fail line.misuse()
  }
}

fn read_swap(line: Line, catalog: Catalog, outgoing: Str, incoming: Str) -> Step {
  kind = catalog.model_of(catalog.serial(line, outgoing)).kind
  if catalog.model_of(catalog.serial(line, incoming)).kind != kind {
    fail line.mistake("{outgoing} can only be swapped for another {kind.name}")
  }

  :swap(outgoing, incoming)
}

fn read_placing(line: Line, catalog: Catalog, word: Str) -> Step {
  serial = catalog.serial(line, word)
  model = catalog.model_of(serial)
  if model.kind is not :sensor { fail line.mistake("{serial} isn't a sensor") }

  azimuth = line.measure("azimuth").map(degrees => line.azimuth(degrees))
  depth = line.measure("depth")
  if azimuth is none and depth is none { fail line.misuse("azimuth= or depth= is needed") }
  if azimuth is not none and model.axes.is_empty() {
    fail line.mistake("{serial} can't have an azimuth, since its model {model.name} has no axes")
  }

  :place(serial, Placing { azimuth, depth })
}

// Of two placings for one time the later wins, so between files their order would decide.
fn check_other_files(
  line: Line,
  station: Str,
  time: Moment,
  serial: Serial,
  placing: Placing,
  edit placed: Placed,
) {
  settings: [(Str, Measure?); 2] = [("azimuth", placing.azimuth), ("depth", placing.depth)]
  var problems = List<Text>()
  for (name, setting) in settings {
    value = setting else continue
    edit earlier = placed.get_or_insert((station, time, serial, name), [])
    file = line.place.file
    if earlier.first_where(it => it.place.file != file and it.value != value) is some(other) {
      problems.push(
        "{name}={value} here, but {name}={other.value} for the same time at {other.place}"
      )
    }

    // Any number differs from one of two, so keeping more from a file would only slow the search.
    own = earlier.filter(it => it.place.file == file)
    if own.size < 2 and own.all(it => it.value != value) {
      earlier.push(Given { place: line.place, value })
    }
  }

  if not problems.is_empty() {
    fail line.mistake("{serial} is given {problems.join(", and ")}")
  }
}

fn read_output(line: Line, catalog: Catalog, word: Str) -> Link {
  link = catalog.link(line, word)
  if catalog.model_of(link.serial).kind is :recorder {
    fail line.mistake("{link.serial} is a recorder, so no cable can lead from it")
  }

  link
}

fn read_input(line: Line, catalog: Catalog, word: Str) -> Link {
  link = catalog.link(line, word)
  if catalog.model_of(link.serial).kind is :sensor {
    fail line.mistake("{link.serial} is a sensor, so no cable can lead into it")
  }

  link
}

fn read_recording(line: Line, catalog: Catalog, word: Str) -> Recording {
  link = catalog.link(line, word)
  if catalog.model_of(link.serial).kind is not :recorder {
    fail line.mistake("{link.serial} isn't a recorder")
  }

  rate = line.number("rate")
  if rate.digits < 0 { fail line.mistake("a rate can't be negative") }
  Recording { link, rate }
}

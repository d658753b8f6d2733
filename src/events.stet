// The dated part of a log: calibrations, and the steps of each visit.
import ./catalog { Catalog }
import ./conflicts { EarlierLines }
import ./directions { Azimuth }
import ./equipment { Link, Serial }
import ./lines { FileLine, Line }
import ./measures { Measure }
import ./numbers { Number }
import ./site { Recording }

pub type Step =
  | install(Serial)
  | remove(Serial)
  | swap(outgoing: Serial, incoming: Serial)
  | place(Serial, Placing)
  | plug(source: Link, target: Link)
  | unplug(source: Link, target: Link)
  | record(channel: Text, Recording)
  | stop(channel: Text)

// What's left out stays as it was.
pub data Placing { azimuth: Azimuth?, depth: Measure? }

pub type Action = calibrate(Link, gain: Number) | work(station: Text, Step)

pub data Event { time: Moment, written_at: FileLine, note: Text?, action: Action }

pub data Visit { time: Moment, station: Text, note: Text? }

data Calibration { time: Moment, link: Link, gain: Number, note: Text? }

// The visit that a step would belong to, if it came next and were in the same file.
type OpenVisit = closed | open(file: Text, Visit) | faulty(file: Text)

// Returns the events in order of time. Those with the same time stay in the order of the log.
pub fn read(log: [Line], catalog: Catalog) -> List<Event> {
  claim if succeeds { are_in_order(result) }

  var events = List<Event>(), earlier = EarlierLines.new(), open_visit = OpenVisit.closed
  lines.read_each(log, line => match line.keyword {
    :sensor | :amplifier | :recorder | :instrument | :station => open_visit = :closed
    :calibration => {
      open_visit = :closed
      Calibration { time, link, gain, note } = read_calibration(line, catalog)
      earlier.add_calibration(line, time, link)
      events.push(Event { time, written_at: line.written_at, note, action: :calibrate(link, gain) })
    }
    :visit => {
      // It stays so if either of the next two calls fails.
      open_visit = :faulty(line.written_at.file)
      visit = read_visit(line, catalog)
      earlier.add_visit(line, visit)
      open_visit = :open(line.written_at.file, visit)
    }
    :install | :remove | :swap | :place | :plug | :unplug | :record | :stop => {
      found = open_visit.visit_of(line)
      for step in read_steps(line, catalog) {
        visit = found else break
        if step is :place(serial, placing) { earlier.add_placing(line, visit, serial, placing) }

        Visit { time, station, note } = visit
        events.push(Event { time, written_at: line.written_at, note, action: :work(station, step) })
      }
    }
  })

  events.sort_by_int(event => event.time.micros())
  events
}

pub spec fn are_in_order(events: [Event]) -> Bool {
  every later in 0..events.size {
    every earlier in 0..later { events[earlier].time <= events[later].time }
  }
}

// Returns none if the visit's own line has a mistake, which its steps aren't blamed for.
fn OpenVisit.visit_of(self, step: Line) -> read Visit? {
  match self {
    :open(file, visit) if file == step.written_at.file => visit
    :faulty(file) if file == step.written_at.file => none
    else => fail step.mistake("{step.keyword.name} has to follow a visit, or another of its steps")
  }
}

fn read_calibration(line: Line, catalog: Catalog) -> Calibration {
  [time_word, link_word] = line.operands else fail line.misuse()
  Calibration {
    time: line.time(time_word),
    link: catalog.link(line, link_word),
    gain: line.number("gain"),
    note: line.settings.get("note"),
  }
}

fn read_visit(line: Line, catalog: Catalog) -> Visit {
  [time_word, station_word] = line.operands else fail line.misuse()
  Visit {
    time: line.time(time_word),
    station: catalog.station_code(line, station_word),
    note: line.settings.get("note"),
  }
}

fn read_steps(line: Line, catalog: Catalog) -> List<Step> {
  words = line.operands
  match (line.keyword, words[..]) {
    (:install, [_, ..]) => words.map(word => Step.install(catalog.serial(line, word)))
    (:remove, [_, ..]) => words.map(word => Step.remove(catalog.serial(line, word)))
    (:stop, [_, ..]) => words.map(word => Step.stop(word))
    (:swap, [outgoing, incoming]) => [read_swap(line, catalog, outgoing, incoming)]
    (:place, [serial]) => [read_placing(line, catalog, serial)]
    (:plug, [from, to]) => [:plug(read_output(line, catalog, from), read_input(line, catalog, to))]
    (:unplug, [from, to]) => {
      [:unplug(read_output(line, catalog, from), read_input(line, catalog, to))]
    }
    (:record, [channel, link]) => [:record(line.name(channel), read_recording(line, catalog, link))]
    else => fail line.misuse()
  }
}

fn read_swap(line: Line, catalog: Catalog, outgoing: Str, incoming: Str) -> Step {
  kind = catalog.model_of(catalog.serial(line, outgoing)).kind
  if catalog.model_of(catalog.serial(line, incoming)).kind != kind {
    fail line.mistake("{outgoing} can only be swapped for another {kind.name}")
  }

  :swap(outgoing, incoming)
}

fn read_placing(line: Line, catalog: Catalog, word: Str) -> Step {
  serial = catalog.serial(line, word)
  model = catalog.model_of(serial)
  if model.kind is not :sensor { fail line.mistake("{serial} isn't a sensor") }

  azimuth = line.measure("azimuth").map(degrees => line.azimuth(degrees))
  depth = line.measure("depth")
  if azimuth is none and depth is none { fail line.misuse("azimuth= or depth= is needed") }
  if azimuth is not none and model.axes.is_empty() {
    fail line.mistake("{serial} can't have an azimuth, since its model {model.name} has no axes")
  }

  :place(serial, Placing { azimuth, depth })
}

fn read_output(line: Line, catalog: Catalog, word: Str) -> Link {
  link = catalog.link(line, word)
  if catalog.model_of(link.serial).kind is :recorder {
    fail line.mistake("{link.serial} is a recorder, so no cable can lead from it")
  }

  link
}

fn read_input(line: Line, catalog: Catalog, word: Str) -> Link {
  link = catalog.link(line, word)
  if catalog.model_of(link.serial).kind is :sensor {
    fail line.mistake("{link.serial} is a sensor, so no cable can lead into it")
  }

  link
}

fn read_recording(line: Line, catalog: Catalog, word: Str) -> Recording {
  link = catalog.link(line, word)
  if catalog.model_of(link.serial).kind is not :recorder {
    fail line.mistake("{link.serial} isn't a recorder")
  }

  rate = line.number("rate")
  if rate.digits < 0 { fail line.mistake("a rate can't be negative") }
  Recording { link, rate }
}

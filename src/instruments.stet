// Writes the history of each serial number.
import unicode
import ./equipment { Model, Serial }
import ./events { Event }
import ./history { History, has_its_instruments }
import ./network { Network, moves_are_possible }
import ./numbers { Number }
import ./timeline { Period }
import ./times { time_text }

// What's known of one instrument. The lists hold the rows of its two tables.
pub type Record { station: Text? = none, events: List<List<Text>> = [], duties: List<Duty> = [] }

// The part that one of an instrument's paths had in one period of a channel.
data Duty { start: Moment, end: Moment?, station: Text, channel: Text, path: Text, gain: Number }

// Returns a record for every instrument, even one that was never used.
pub fn records(history: History) -> Map<Serial, Record> {
  claim every serial, _ in history.catalog.model_names { result.has(serial) }

  // A record ends with the instrument where the replay left it.
  claim have_stations_as_in(result, history.networks[history.events.size])

  // All through each period that it lists, the instrument was at that station, and so at no other.
  claim are_true_to(result, history)

  var found = Map<Serial, Record>()
  for serial, _ in history.catalog.model_names {
    invariant every _, record in found { record.station is none and record.duties.is_empty() }
    invariant every each, _ in history.catalog.model_names { _rest.has(each) or found.has(each) }

    found[serial] = Record {}
  }

  for at, event in history.events {
    invariant have_stations_as_in(found, history.networks[at])
    invariant every _, record in found { record.duties.is_empty() }
    invariant every serial, _ in history.catalog.model_names { found.has(serial) }

    spec before = history.networks[at]
    spec after = history.networks[at + 1]
    proof moves_are_possible(before, event.action, after, history.catalog)
    add_event(edit found, event, proof_only(before), proof_only(after))
  }

  for each in history.periods().sorted_by(it => it.period.start) {
    invariant have_stations_as_in(found, history.networks[history.events.size])
    invariant are_true_to(found, history)
    invariant every serial, _ in history.catalog.model_names { found.has(serial) }

    proof has_its_instruments(history, each.station, each.channel, each.period)
    Period { start, end, setup } = each.period
    for stage in setup.stages {
      invariant have_stations_as_in(found, history.networks[history.events.size])
      invariant are_true_to(found, history)
      invariant every serial, _ in history.catalog.model_names { found.has(serial) }

      duty = Duty {
        start,
        end,
        station: each.station,
        channel: each.channel,
        path: stage.link.path,
        gain: stage.gain,
      }

      found[stage.link.serial].duties.push(duty)
    }
  }

  found
}

fn add_event(
  edit found: Map<Serial, Record>,
  event: Event,
  before: ProofOnly<Network>,
  after: ProofOnly<Network>,
) {
  proved require have_stations_as_in(found, before) and before.moves_to(event.action, after)

  claim have_stations_as_in(found, after)
  claim every serial: Serial { found.get(serial)?.duties == (old found).get(serial)?.duties }

  match event.action {
    :calibrate(link, gain) => {
      found[link.serial].add(event, "path {link.path} calibrated, gain {gain}")
    }
    :work(station, :install(serial)) => found[serial].arrive(event, station)
    :work(station, :remove(serial)) => found[serial].leave(event, station)
    :work(station, :swap(outgoing, incoming)) => {
      found[outgoing].leave(event, station, ", replaced by {incoming}")
      found[incoming].arrive(event, station, ", replacing {outgoing}")
    }
    :work(station, :place(serial, placing)) => {
      var what = "placed at {station}"
      if placing.azimuth is some(azimuth) { what.add(", azimuth {azimuth}") }
      if placing.depth is some(depth) { what.add(", depth {depth}") }
      found[serial].add(event, what)
    }
    :work(_, :plug(_, _) | :unplug(_, _) | :record(_, _) | :stop(_)) => {}
  }
}

fn Record.add(edit self, event: Event, what: Str) {
  var row: List<Text> = [time_text(event.time), what]
  if event.note is some(note) { row.push(note) }
  @events.push(row)
}

fn Record.arrive(edit self, event: Event, station: Str, detail: Str = "") {
  // A history never installs an instrument that it hasn't removed.
  proved require @station is none

  @station = station
  @add(event, "installed at {station}{detail}")
}

fn Record.leave(edit self, event: Event, station: Str, detail: Str = "") {
  // Nor does it remove one from a station where it isn't.
  proved require @station == station

  @station = none
  @add(event, "removed from {station}{detail}")
}

pub fn Record.text(self, serial: Serial, model: Model) -> Text {
  heading: List<List<Text>> = [
    ["Serial", serial],
    ["Model", "{model.name} ({model.kind.name})"],
    ["Nominal gain", "{model.gain} {model.output_unit} per {model.input_unit}"],
    ["Station", @station else "not installed"],
  ]

  duties = @duties.map(duty => duty.row())
  [
    unicode.format_table(heading, []),
    section("Events", ["Time", "Event", "Note"], @events),
    section("Channel periods", ["Start", "End", "Station", "Channel", "Path", "Gain"], duties),
  ].join("\n")
}

fn Duty.row(self) -> List<Text> {
  end = @end.map(time => time_text(time)) else "ongoing"
  [time_text(@start), end, @station, @channel, @path, "{@gain}"]
}

fn section(title: Str, take columns: List<Text>, rows: [List<Text>]) -> Text {
  if rows.is_empty() { return "{title}: none\n" }
  var table: List<List<Text>> = [columns]
  table.extend(rows)
  "{title}:\n{unicode.format_table(table, [])}"
}

spec fn have_stations_as_in(found: Map<Serial, Record>, network: Network) -> Bool {
  every serial, record in found { record.station == network.whereabouts.get(serial) }
}

spec fn are_true_to(found: Map<Serial, Record>, history: History) -> Bool {
  every serial, record in found {
    every duty in record.duties { duty.is_true_to(serial, history) }
  }
}

spec fn Duty.is_true_to(self, serial: Serial, history: History) -> Bool {
  every time: Moment {
    if @start <= time and (if @end is some(end) { time < end }) {
      history.network_at(time).whereabouts.get(serial) == @station
    }
  }
}

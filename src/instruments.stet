// Writes the history of each serial number.
import unicode
import ./equipment { Model, Serial }
import ./events { Event }
import ./history { History }
import ./lines { time_text }

// What's known of one instrument. The lists hold the rows of its two tables.
pub type Record {
  station: Text? = none,
  events: List<List<Text>> = [],
  periods: List<List<Text>> = [],
}

// Returns a record for every instrument, even one that was never used.
pub fn records(history: History) -> Map<Serial, Record> {
  var found = Map<Serial, Record>()
  for serial, _ in history.catalog.model_names { found[serial] = Record {} }
  for event in history.events { add_event(edit found, event) }

  for each in history.periods().sorted_by(it => it.period.start) {
    start = time_text(each.period.start)
    end = each.period.end.map(time => time_text(time)) else "ongoing"
    for stage in each.period.setup.stages {
      row: List<Text> = [start, end, each.station, each.channel, stage.link.path, "{stage.gain}"]
      found[stage.link.serial].periods.push(row)
    }
  }

  found
}

fn add_event(edit found: Map<Serial, Record>, event: Event) {
  match event.action {
    :calibrate(link, gain) => {
      found[link.serial].add(event, "path {link.path} calibrated, gain {gain}")
    }
    :work(station, :install(serial)) => found[serial].move(event, station, "installed at {station}")
    :work(station, :remove(serial)) => found[serial].move(event, none, "removed from {station}")
    :work(station, :swap(outgoing, incoming)) => {
      found[outgoing].move(event, none, "removed from {station}, replaced by {incoming}")
      found[incoming].move(event, station, "installed at {station}, replacing {outgoing}")
    }
    :work(_, :plug(_, _) | :unplug(_, _) | :record(_, _) | :stop(_)) => {}
  }
}

fn Record.add(edit self, event: Event, what: Str) {
  var row: List<Text> = [time_text(event.time), what]
  if event.note is some(note) { row.push(note) }
  @events.push(row)
}

fn Record.move(edit self, event: Event, take station: Text?, what: Str) {
  @station = station
  @add(event, what)
}

pub fn Record.text(self, serial: Serial, model: Model) -> Text {
  heading: List<List<Text>> = [
    ["Serial", serial],
    ["Model", "{model.name} ({model.kind.name})"],
    ["Nominal gain", "{model.gain} {model.output_unit} per {model.input_unit}"],
    ["Station", @station else "not installed"],
  ]

  [
    unicode.format_table(heading, []),
    section("Events", ["Time", "Event", "Note"], @events),
    section("Channel periods", ["Start", "End", "Station", "Channel", "Path", "Gain"], @periods),
  ].join("\n")
}

fn section(title: Str, take columns: List<Text>, rows: [List<Text>]) -> Text {
  if rows.is_empty() { return "{title}: none\n" }
  var table: List<List<Text>> = [columns]
  table.extend(rows)
  "{title}:\n{unicode.format_table(table, [])}"
}

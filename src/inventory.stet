// Works out what the export says of each station and period.
part proofs/inventory

import ./catalog { Catalog, Station }
import ./chain { Response, Stage }
import ./export_checks { Unexportable, has_no_clash, is_exportable }
import ./history { History }
import ./measures { Measure }
import ./timeline { Period, Setup, Timelines }

const code_characters = ascii_set_where(c => c is 'A'..='Z' | '0'..='9')

// A network's code or a location, as the command line gives it.
pub type Code = Text
  where 1 <= it.size <= 8 and it.bytes.all(c => code_characters.has(c)),
    "has to be one to eight capital letters or digits"

pub data Inventory { created: Moment, stations: List<ExportedStation> }

pub data ExportedStation {
  code: Text,
  name: Text,
  position: Position,
  start: Moment,
  end: Moment?,
  channels: List<ExportedChannel>,
}

pub data Position { latitude: Measure, longitude: Measure, elevation: Measure }

// The name is the log's, and the location and code are what it's exported as.
pub data ExportedChannel { name: Text, location: Text, code: Text, periods: List<ExportedPeriod> }

pub data ExportedPeriod {
  start: Moment,
  end: Moment?,
  setup: Setup,
  response: Response,
  position: Position,
  frequency: Measure,  // the sensor's, which only matters if there's a sensitivity
}

// The default location is for the channels whose names give none.
pub fn of(history: History, default_location: Code? = none) -> Inventory {
  // Each station that has channels is listed once, with all of their periods.
  claim if succeeds {
    result.stations.map(station => station.code) == recorded_stations(history)
      and every station in result.stations {
        history.timelines_by_station.get(station.code) is some(timelines)
          and station.covers(timelines)
          and is_span(station.start, station.end, timelines)
      }
  }

  // Each channel has the location that the log gave it, or else the default.
  claim if succeeds {
    every station in result.stations {
      every channel in station.channels {
        is_exported_as(channel.name, default_location, channel.location, channel.code)
      }
    }
  }

  // With a default, no location is empty. A name in a log can't begin with a dot.
  claim if succeeds and default_location is not none {
    every station in result.stations {
      every channel in station.channels {
        channel.name.starts_with(".") or not channel.location.is_empty()
      }
    }
  }

  // Nor does it let anyone who looks up a station, a location, a code and a time find two channels.
  claim if succeeds and default_location is not none {
    every station in result.stations {
      history.timelines_by_station.get(station.code) is some(timelines)
        and station.is_unambiguous(timelines)
    }
  }

  // An export is refused exactly if one of those stations can't be exported.
  claim succeeds == every code, timelines in history.timelines_by_station {
    timelines.is_empty()
      or history.catalog.stations.get(code) is some(station)
        and is_exportable(station, timelines)
        and has_no_clash(timelines, default_location)
  }

  codes = recorded_stations(history)
  problems = codes.flat_map(code => {
    export_checks.problems_of(history.catalog.stations[code], history.timelines_by_station[code])
      + export_checks.clashes(code, history.timelines_by_station[code], default_location)
  })

  if not problems.is_empty() { fail Unexportable { problems } }

  changes = history.periods().map(each => each.period.end else each.period.start)
  Inventory {
    created: changes.max() else Moment.epoch(),
    stations: codes.map(code => {
      exported_station(code, history.timelines_by_station[code], history.catalog, default_location)
    }),
  }
}

fn recorded_stations(history: History) -> List<Text> {
  claim every code, timelines in history.timelines_by_station {
    result.has(code) == not timelines.is_empty()
  }

  claim every code in result { result.count_of(code) == 1 }

  history.timelines_by_station.keys()
    .sorted()
    .filter(code => not history.timelines_by_station[code].is_empty())
}

fn exported_station(
  code: Text,
  timelines: Timelines,
  catalog: Catalog,
  default_location: Code?,
) -> ExportedStation {
  claim result.code == code and result.covers(timelines)
  claim is_span(result.start, result.end, timelines)
  claim every channel in result.channels {
    is_exported_as(channel.name, default_location, channel.location, channel.code)
  }

  claim if default_location is not none and has_no_clash(timelines, default_location) {
    result.is_unambiguous(timelines)
  } by {
    prove every one in result.channels {
      every other in result.channels { can_be_told_apart(one, other, timelines) }
    } by {
      twins_are_apart(timelines, default_location, one, other)
    }
  }

  station = catalog.stations[code]
  position = position_of(station) else panic("a station with a missing coordinate was refused")
  channels = timelines.keys().sorted().map(name => {
    periods = timelines[name].periods.map(period => exported_period(period, position, catalog))
    (location, channel_code) = location_and_code(name, default_location)
    ExportedChannel { name, location, code: channel_code, periods }
  })

  (start, end) = span(timelines)
  name = if station.name is some(given) and not given.is_blank() { given } else { code }
  ExportedStation { code, name, position, start, end, channels }
}

fn location_and_code(name: Text, default_location: Code?) -> (Text, Text) {
  claim is_exported_as(name, default_location, result.0, result.1)

  if name.cut('.') is (location, some(code)) { return (location, code) }
  (default_location else "", name)
}

fn position_of(station: Station) -> Position? {
  Position {
    latitude: (try station.latitude).value,
    longitude: (try station.longitude).value,
    elevation: (try station.elevation).value,
  }
}

// From the earliest start to the latest end, which is none while a period is open.
fn span(timelines: Timelines) -> (Moment, Moment?) {
  claim is_span(result.0, result.1, timelines)

  times = timelines.values().flat_map(timeline => timeline.periods.map(it => (it.start, it.end)))
  prove every _, timeline in timelines {
    every period in timeline.periods { times.has((period.start, period.end)) }
  }

  prove every each in times {
    any _, timeline in timelines {
      any period in timeline.periods { each == (period.start, period.end) }
    }
  }

  start = times.map(each => each.0).min() else panic("every channel has a period")
  if times.any(each => each.1 is none) { return (start, none) }
  end = times.filter_map(each => each.1).max()
  (start, end)
}

fn exported_period(period: Period, station: Position, catalog: Catalog) -> ExportedPeriod {
  claim result.describes(period, station)

  ExportedPeriod {
    start: period.start,
    end: period.end,
    setup: period.setup,
    response: chain.response(period.setup.stages),
    position: Position { ..station, elevation: station.elevation.minus(period.setup.depth) },
    frequency: catalog.model_of(period.setup.stages[0].link.serial).frequency,
  }
}

// Works out what the export says of each station and period, or why it can't be made.
import ./catalog { Catalog, Station }
import ./chain { Response, Stage }
import ./history { History }
import ./measures { Measure }
import ./timeline { Period, Setup, Timeline }
import ./times { time_text }

const code_characters = ascii_set_where(c => c is 'A'..='Z' | '0'..='9')

// A network's code or a location, as the command line gives it.
pub type Code = Text
  where 1 <= it.size <= 8 and it.bytes.all(c => code_characters.has(c)),
    "has to be one to eight capital letters or digits"

pub data Inventory { created: Moment, stations: List<ExportedStation> }

pub data ExportedStation {
  code: Text,
  name: Text,
  position: Position,
  start: Moment,
  end: Moment?,
  channels: List<ExportedChannel>,
}

pub data Position { latitude: Measure, longitude: Measure, elevation: Measure }

// The name is the log's, and the location and code are what it's exported as.
pub data ExportedChannel { name: Text, location: Text, code: Text, periods: List<ExportedPeriod> }

pub data ExportedPeriod {
  start: Moment,
  end: Moment?,
  setup: Setup,
  response: Response,
  position: Position,
  frequency: Measure,  // the sensor's, which only matters if there's a sensitivity
}

pub data Unexportable { problems: List<Text> }

// The default location is for the channels whose names give none.
pub fn of(history: History, default_location: Code? = none) -> Inventory {
  // Each station that has channels is listed once, with all of their periods.
  claim if succeeds {
    result.stations.map(station => station.code) == recorded_stations(history)
      and every station in result.stations {
        history.timelines.get(station.code) is some(timelines)
          and station.covers(timelines)
          and is_span(station.start, station.end, timelines)
      }
  }

  // Each channel has the location that the log gave it, or else the default.
  claim if succeeds {
    every station in result.stations {
      every channel in station.channels {
        is_exported_as(channel.name, default_location, channel.location, channel.code)
      }
    }
  }

  // With a default, no location is empty. A name in a log can't begin with a dot.
  claim if succeeds and default_location is not none {
    every station in result.stations {
      every channel in station.channels {
        channel.name.starts_with(".") or not channel.location.is_empty()
      }
    }
  }

  // Nor does it let anyone who looks up a station, a location, a code and a time find two channels.
  claim if succeeds and default_location is not none {
    every station in result.stations {
      history.timelines.get(station.code) is some(timelines) and station.is_unambiguous(timelines)
    }
  }

  // An export is refused exactly if one of those stations can't be exported.
  claim succeeds == every code, timelines in history.timelines {
    timelines.is_empty()
      or history.catalog.stations.get(code) is some(station)
        and is_exportable(station, timelines)
        and has_no_clash(timelines, default_location)
  }

  codes = recorded_stations(history)
  problems = codes.flat_map(code => {
    problems_of(history.catalog.stations[code], history.timelines[code])
      + clashes(code, history.timelines[code], default_location)
  })

  if not problems.is_empty() { fail Unexportable { problems } }

  changes = history.periods().map(each => each.period.end else each.period.start)
  Inventory {
    created: changes.max() else Moment.epoch(),
    stations: codes.map(code => {
      exported_station(code, history.timelines[code], history.catalog, default_location)
    }),
  }
}

fn recorded_stations(history: History) -> List<Text> {
  claim every code, timelines in history.timelines { result.has(code) == not timelines.is_empty() }
  claim every code in result { result.count_of(code) == 1 }

  history.timelines.keys().sorted().filter(code => not history.timelines[code].is_empty())
}

fn problems_of(station: Station, timelines: Map<Text, Timeline>) -> List<Text> {
  claim result.is_empty() == is_exportable(station, timelines)

  var problems = List<Text>()
  if station.latitude is none { problems.push("station {station.code} has no latitude") }
  if station.longitude is none { problems.push("station {station.code} has no longitude") }
  if station.elevation is none { problems.push("station {station.code} has no elevation") }
  channels = timelines.keys().sorted()
  for at, channel in channels {
    invariant problems.is_empty()
      == (has_position(station) and channels[..at].all(name => is_usable(name)))

    if channel.count(".") > 1 or channel.ends_with(".") {
      problems.push("channel {channel} at {station.code} isn't named CODE or LOCATION.CODE")
    }
  }

  problems
}

// With 00 as the default, HHZ and 00.HHZ become one channel, whose periods mustn't overlap.
fn clashes(station: Text, timelines: Map<Text, Timeline>, default_location: Code?) -> List<Text> {
  claim result.is_empty() == has_no_clash(timelines, default_location)

  location = default_location else return []
  var problems = List<Text>()
  names = timelines.keys().sorted()
  for at, name in names {
    invariant problems.is_empty()
      == names[..at].all(earlier => is_apart_from_twin(timelines, earlier, location))

    if name.has('.') { continue }
    twin = "{location}.{name}"
    theirs = timelines.get(twin) else continue
    time = timelines[name].first_overlap(theirs) else continue
    problems.push(
      "channels {name} and {twin} at {station} would both be {twin} at {time_text(time)}"
    )
  }

  problems
}

fn exported_station(
  code: Text,
  timelines: Map<Text, Timeline>,
  catalog: Catalog,
  default_location: Code?,
) -> ExportedStation {
  claim result.code == code and result.covers(timelines)
  claim is_span(result.start, result.end, timelines)
  claim every channel in result.channels {
    is_exported_as(channel.name, default_location, channel.location, channel.code)
  }

  claim if default_location is not none and has_no_clash(timelines, default_location) {
    result.is_unambiguous(timelines)
  } by {
    prove every one in result.channels {
      every other in result.channels {
        if one.name != other.name and one.location == other.location and one.code == other.code {
          timelines[one.name].is_apart_from(timelines[other.name])
        }
      }
    } by {
      twins_are_apart(timelines, default_location, one, other)
    }
  }

  station = catalog.stations[code]
  position = position_of(station) else panic("a station with a missing coordinate was refused")
  channels = timelines.keys().sorted().map(name => {
    periods = timelines[name].periods.map(period => exported_period(period, position, catalog))
    (location, channel_code) = location_and_code(name, default_location)
    ExportedChannel { name, location, code: channel_code, periods }
  })

  (start, end) = span(timelines)
  name = if station.name is some(given) and not given.is_blank() { given } else { code }
  ExportedStation { code, name, position, start, end, channels }
}

fn location_and_code(name: Text, default_location: Code?) -> (Text, Text) {
  claim is_exported_as(name, default_location, result.0, result.1)

  if name.cut('.') is (location, some(code)) { return (location, code) }
  (default_location else "", name)
}

fn position_of(station: Station) -> Position? {
  Position {
    latitude: (try station.latitude).value,
    longitude: (try station.longitude).value,
    elevation: (try station.elevation).value,
  }
}

// From the earliest start to the latest end, which is none while a period is open.
fn span(timelines: Map<Text, Timeline>) -> (Moment, Moment?) {
  claim is_span(result.0, result.1, timelines)

  times = timelines.values().flat_map(timeline => timeline.periods.map(it => (it.start, it.end)))
  prove every _, timeline in timelines {
    every period in timeline.periods { times.has((period.start, period.end)) }
  }

  prove every each in times {
    any _, timeline in timelines {
      any period in timeline.periods { each == (period.start, period.end) }
    }
  }

  start = times.map(each => each.0).min() else panic("every channel has a period")
  if times.any(each => each.1 is none) { return (start, none) }
  end = times.filter_map(each => each.1).max()
  (start, end)
}

fn exported_period(period: Period, station: Position, catalog: Catalog) -> ExportedPeriod {
  claim result.describes(period, station)

  ExportedPeriod {
    start: period.start,
    end: period.end,
    setup: period.setup,
    response: chain.response(period.setup.stages),
    position: Position { ..station, elevation: station.elevation.minus(period.setup.depth) },
    frequency: catalog.model_of(period.setup.stages[0].link.serial).frequency,
  }
}

spec fn is_exportable(station: Station, timelines: Map<Text, Timeline>) -> Bool {
  has_position(station) and every channel, _ in timelines { is_usable(channel) }
}

spec fn has_position(station: Station) -> Bool {
  station.latitude is not none and station.longitude is not none and station.elevation is not none
}

spec fn is_usable(channel: Text) -> Bool { channel.count(".") <= 1 and not channel.ends_with(".") }

spec fn is_exported_as(name: Text, default_location: Code?, location: Text, code: Text) -> Bool {
  if name.has('.') { return name == "{location}.{code}" and not location.has('.') }
  code == name and location == (default_location else "")
}

// Whether no channel is recorded at the same time as one that has the default before its name.
spec fn has_no_clash(timelines: Map<Text, Timeline>, default_location: Code?) -> Bool {
  location = default_location else return true
  every name, _ in timelines { is_apart_from_twin(timelines, name, location) }
}

spec fn is_apart_from_twin(timelines: Map<Text, Timeline>, name: Text, location: Code) -> Bool {
  if name.has('.') { return true }
  ours = timelines.get(name) else return true
  every twin, theirs in timelines {
    if twin == "{location}.{name}" { ours.is_apart_from(theirs) }
  }
}

// Two names are only exported alike if one of them is the other with the default before it.
proof fn twins_are_apart(
  timelines: Map<Text, Timeline>,
  default_location: Code?,
  one: ExportedChannel,
  other: ExportedChannel,
) {
  require default_location is not none, has_no_clash(timelines, default_location)
  require timelines.has(one.name), timelines.has(other.name)
  require is_exported_as(one.name, default_location, one.location, one.code)
  require is_exported_as(other.name, default_location, other.location, other.code)

  claim if one.name != other.name and one.location == other.location and one.code == other.code {
    timelines[one.name].is_apart_from(timelines[other.name])
  }
}

// Whether channels that are exported under the same location and code never overlap.
spec fn ExportedStation.is_unambiguous(self, timelines: Map<Text, Timeline>) -> Bool {
  every one in @channels {
    every other in @channels {
      if one.name != other.name and one.location == other.location and one.code == other.code {
        timelines.get(one.name) is some(ours)
          and timelines.get(other.name) is some(theirs)
          and ours.is_apart_from(theirs)
      }
    }
  }
}

// Whether every period lies between these times, and some period reaches each of them.
spec fn is_span(start: Moment, end: Moment?, timelines: Map<Text, Timeline>) -> Bool {
  (every _, timeline in timelines {
    every period in timeline.periods {
      start <= period.start and if end is some(last) { period.end is some(time) and time <= last }
    }
  })
    and (any _, timeline in timelines {
      any period in timeline.periods { period.start == start }
    })
    and any _, timeline in timelines {
      any period in timeline.periods { period.end == end }
    }
}

// Whether it lists each channel once, and each of a channel's periods once and in order.
spec fn ExportedStation.covers(self, timelines: Map<Text, Timeline>) -> Bool {
  @channels.map(channel => channel.name) == timelines.keys().sorted()
    and every channel in @channels {
      timelines.get(channel.name) is some(timeline)
        and channel.periods.size == timeline.periods.size
        and every i, period in timeline.periods { channel.periods[i].describes(period, @position) }
    }
}

spec fn ExportedPeriod.describes(self, period: Period, station: Position) -> Bool {
  opaque

  @start == period.start
    and @end == period.end
    and @setup == period.setup
    and is_response_of(@response, period.setup.stages)
    and @position.latitude == station.latitude
    and @position.longitude == station.longitude
    and @position.elevation.value() == station.elevation.value() - period.setup.depth.value()
}

// A sound chain has the product of its gains, as in a build. Any other has only its first fault.
spec fn is_response_of(response: Response, stages: [Stage]) -> Bool {
  match response {
    :converts(conversion) => chain.is_sound(stages)
      and conversion.unit == stages.first()?.input_unit
      and conversion.sensitivity.is_product_of(stages.map(stage => stage.gain))
    :faulty(fault) => not chain.is_sound(stages) and chain.is_first_fault(fault, stages)
  }
}

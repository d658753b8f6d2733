// Writes the description of each station, and the table of conversion factors.
import csv
import json { Json, RawJson }
import ./catalog { Coordinate, Station }
import ./chain { Fault, Stage }
import ./equipment { Kind }
import ./history { History }
import ./measures
import ./numbers { LongNumber }
import ./timeline { Period, Setup, Timelines }
import ./times { time_text }

data StationEntry {
  station: Text,
  name: Text?,
  latitude: F64?,
  longitude: F64?,
  elevation: F64?,
  channels: List<ChannelEntry>,
}

data ChannelEntry { channel: Text, periods: List<PeriodEntry> }

// Both kinds of file are written from these. Numbers are RawJson so that they keep every digit.
data PeriodEntry {
  start: Text,
  end: Text?,
  sample_rate: RawJson,
  azimuth: RawJson?,
  dip: RawJson?,
  depth: RawJson?,
  unit: Text? = none,
  sensitivity: RawJson? = none,
  conversion_factor: RawJson? = none,
  problem: Text? = none,
  stages: List<StageEntry>,
}

data StageEntry {
  kind: Kind,
  model: Text,
  serial: Text,
  path: Text,
  input_unit: Text,
  output_unit: Text,
  gain: RawJson,
}

StationEntry is Json

pub fn station_json(station: Station, timelines: Timelines) -> Text {
  entry = StationEntry {
    station: station.code,
    name: station.name,
    latitude: as_float(station.latitude),
    longitude: as_float(station.longitude),
    elevation: as_float(station.elevation),
    channels: channel_entries(timelines),
  }

  "{json.pretty(json.encode(entry))}\n"
}

// A station's file spells a coordinate as JSON spells a float. So it has 0.00001 and -0.0 where the
// export, which prints the Measure, has 1e-5 and 0.
fn as_float(coordinate: Coordinate?) -> F64? { (try coordinate).written.to_float() }

fn channel_entries(timelines: Timelines) -> List<ChannelEntry> {
  // Each channel is listed once, with an entry for each of its periods.
  claim result.map(entry => entry.channel) == timelines.keys().sorted()
  claim every entry in result {
    timelines.get(entry.channel) is some(timeline)
      and entry.periods.size == timeline.periods.size
      and every i, period in timeline.periods { entry.periods[i].describes(period) }
  }

  timelines.keys().sorted().map(channel => {
    ChannelEntry {
      channel,
      periods: timelines[channel].periods.map(period => period_entry(period)),
    }
  })
}

pub fn factors_csv(history: History) -> Text {
  var writer = csv.Writer.for_programs(',', line_ending: :lf)
  header = "station channel start end sample_rate unit sensitivity conversion_factor problem"
  for name in header.words() { writer.write_cell(name) }
  for each in history.periods() {
    entry = period_entry(each.period)
    writer.write_row([
      each.station,
      each.channel,
      entry.start,
      entry.end else "",
      entry.sample_rate.json(),
      entry.unit else "",
      entry.sensitivity?.json() else "",
      entry.conversion_factor?.json() else "",
      entry.problem else "",
    ])
  }

  writer.take_text()
}

fn period_entry(period: Period) -> PeriodEntry {
  claim result.describes(period)

  Setup { rate, stages, direction, depth } = period.setup
  var entry = PeriodEntry {
    start: time_text(period.start),
    end: period.end.map(end => time_text(end)),
    sample_rate: json_number(rate),
    azimuth: direction.map(found => json_number(found.azimuth)),
    dip: direction.map(found => json_number(found.dip)),
    depth: if depth == measures.zero { none } else { json_number(depth) },
    stages: stages.map(stage => stage_entry(stage)),
  }

  match chain.response(stages) {
    :converts(conversion) => {
      entry.unit = conversion.unit
      entry.sensitivity = json_number(conversion.sensitivity)
      entry.conversion_factor = json_number(conversion.factor())
    }
    :faulty(fault) => entry.problem = "{fault}"
  }

  entry
}

fn stage_entry(stage: Stage) -> StageEntry {
  StageEntry {
    kind: stage.kind,
    model: stage.model,
    serial: stage.link.serial,
    path: stage.link.path,
    input_unit: stage.input_unit,
    output_unit: stage.output_unit,
    gain: json_number(stage.gain),
  }
}

fn json_number<T: Shown>(number: T) -> RawJson {
  RawJson.read_json("{number}") else panic("numbers print as JSON")
}

// Whether the entry has this period's own times, rate, direction, depth and stages. It has a factor
// and a sensitivity if its chain is sound, and otherwise a problem.
spec fn PeriodEntry.describes(self, period: Period) -> Bool {
  stages = period.setup.stages
  @start == time_text(period.start)
    and (if period.end is some(end) { @end == time_text(end) } else { @end is none })
    and @sample_rate == json_number(period.setup.rate)
    and @has_placement_of(period.setup)
    and @stages.size == stages.size
    and (every i, stage in stages { @stages[i].describes(stage) })
    and if chain.is_sound(stages) { @has_figures_of(stages) } else { @has_problem_of(stages) }
}

spec fn PeriodEntry.has_placement_of(self, setup: Setup) -> Bool {
  (if setup.depth == measures.zero { @depth is none } else { @depth == json_number(setup.depth) })
    and if setup.direction is some(direction) {
      @azimuth == json_number(direction.azimuth) and @dip == json_number(direction.dip)
    } else {
      @azimuth is none and @dip is none
    }
}

spec fn PeriodEntry.has_figures_of(self, stages: [Stage]) -> Bool {
  @problem is none
    and @unit == stages.first()?.input_unit
    and any sensitivity: LongNumber, factor: LongNumber {
      sensitivity.is_product_of(stages.map(stage => stage.gain))
        and factor.is_reciprocal_of(sensitivity)
        and @sensitivity == json_number(sensitivity)
        and @conversion_factor == json_number(factor)
    }
}

spec fn PeriodEntry.has_problem_of(self, stages: [Stage]) -> Bool {
  @unit is none and @sensitivity is none and @conversion_factor is none and any fault: Fault {
    chain.is_first_fault(fault, stages) and @problem == "{fault}"
  }
}

spec fn StageEntry.describes(self, stage: Stage) -> Bool {
  @kind == stage.kind
    and @model == stage.model
    and @serial == stage.link.serial
    and @path == stage.link.path
    and @input_unit == stage.input_unit
    and @output_unit == stage.output_unit
    and @gain == json_number(stage.gain)
}

// Writes the description of each station, and the table of conversion factors.
import csv
import json { Json, RawJson }
import ./catalog { Station }
import ./chain { Stage }
import ./history { History }
import ./lines { time_text }
import ./timeline { Period, Timeline }

data StationEntry {
  station: Text,
  name: Text?,
  latitude: F64?,
  longitude: F64?,
  elevation: F64?,
  channels: List<ChannelEntry>,
}

data ChannelEntry { channel: Text, periods: List<PeriodEntry> }

// Both kinds of file are written from these. Numbers are RawJson so that they keep every digit.
data PeriodEntry {
  start: Text,
  end: Text?,
  sample_rate: RawJson,
  unit: Text? = none,
  sensitivity: RawJson? = none,
  conversion_factor: RawJson? = none,
  problem: Text? = none,
  stages: List<StageEntry>,
}

data StageEntry {
  kind: Text,
  model: Text,
  serial: Text,
  path: Text,
  input_unit: Text,
  output_unit: Text,
  gain: RawJson,
}

StationEntry is Json

pub fn station_json(station: Station, timelines: Map<Text, Timeline>) -> Text {
  channels = timelines.keys().sorted().map(channel => {
    ChannelEntry {
      channel,
      periods: timelines[channel].periods.map(period => period_entry(period)),
    }
  })

  Station { code, name, latitude, longitude, elevation } = station
  entry = StationEntry { station: code, name, latitude, longitude, elevation, channels }
  "{json.pretty(json.encode(entry))}\n"
}

pub fn factors_csv(history: History) -> Text {
  var writer = csv.Writer.for_programs(',', line_ending: :lf)
  header = "station channel start end sample_rate unit sensitivity conversion_factor problem"
  for name in header.words() { writer.write_cell(name) }
  for each in history.periods() {
    entry = period_entry(each.period)
    writer.write_row([
      each.station,
      each.channel,
      entry.start,
      entry.end else "",
      entry.sample_rate.json(),
      entry.unit else "",
      entry.sensitivity?.json() else "",
      entry.conversion_factor?.json() else "",
      entry.problem else "",
    ])
  }

  writer.take_text()
}

fn period_entry(period: Period) -> PeriodEntry {
  // A period has a factor and a sensitivity if its chain is sound, and otherwise a problem.
  claim (result.conversion_factor is not none) == chain.is_sound(period.setup.stages)
  claim (result.sensitivity is not none) == chain.is_sound(period.setup.stages)
  claim (result.problem is none) == chain.is_sound(period.setup.stages)

  var entry = PeriodEntry {
    start: time_text(period.start),
    end: period.end.map(end => time_text(end)),
    sample_rate: json_number("{period.setup.rate}"),
    stages: period.setup.stages.map(stage => stage_entry(stage)),
  }

  match chain.response(period.setup.stages) {
    :converts(conversion) => {
      entry.unit = conversion.unit
      entry.sensitivity = json_number("{conversion.sensitivity}")
      entry.conversion_factor = json_number("{conversion.factor()}")
    }
    :faulty(fault) => entry.problem = "{fault}"
  }

  entry
}

fn stage_entry(stage: Stage) -> StageEntry {
  StageEntry {
    kind: stage.kind.name,
    model: stage.model,
    serial: stage.link.serial,
    path: stage.link.path,
    input_unit: stage.input_unit,
    output_unit: stage.output_unit,
    gain: json_number("{stage.gain}"),
  }
}

fn json_number(text: Str) -> RawJson { RawJson.read_json(text) else panic("numbers print as JSON") }

// The models, instruments and stations that a log describes.
import ./directions { Dip, Direction }
import ./equipment { Kind, Link, Model, Serial }
import ./lines { FileLine, Line, Mistake }
import ./measures { Measure }

pub data Station {
  code: Text,
  name: Text?,
  latitude: Coordinate?,
  longitude: Coordinate?,
  elevation: Coordinate?,
}

// `written` is the log's text, which only the station's file needs: it tells -0 from 0.
pub data Coordinate { value: Measure, written: Text }

pub type Catalog {
  models: Map<Text, Model> = Map(),
  pub readonly model_names: Map<Serial, Text> = Map(),
  pub readonly stations: Map<Text, Station> = Map(),

  // Where each name was described. Names are in lower case here, since two that differ only in case
  // would share a file on some disks.
  described_at: Map<(Category, Text), FileLine> = Map(),
}

type Category = model | instrument | station

const max_latitude = Measure.whole(90)
const max_longitude = Measure.whole(180)

// Descriptions may come in any order, and in any file.
pub fn read(log: [Line]) -> Catalog {
  var catalog = Catalog {}
  lines.read_each(log, line => {
    if Kind.from_name(line.keyword.name) is some(kind) { catalog.add_model(line, kind) }
    if line.keyword is :station { catalog.add_station(line) }
  })

  lines.read_each(log, line => if line.keyword is :instrument { catalog.add_instrument(line) })
  catalog
}

pub fn Catalog.model_of(self, serial: Serial) -> read Model { @models[@model_names[serial]] }

// The model that an instrument is described as.
pub spec fn Catalog.model(self, serial: Serial) -> Model? {
  @models.get(try @model_names.get(serial))
}

pub spec fn Catalog.paths(self, serial: Serial) -> [Text] {
  model = @model(serial) else return []
  model.paths
}

pub fn Catalog.station_code(self, line: Line, word: Str) -> Text {
  if not @stations.has(word) { fail line.mistake("no station {word} is described") }
  word
}

pub fn Catalog.serial(self, line: Line, word: Str) -> Serial {
  if not @model_names.has(word) { fail line.mistake("no instrument {word} is described") }
  word
}

// Reads SERIAL:PATH, or just SERIAL for an instrument with one path.
pub fn Catalog.link(self, line: Line, word: Str) -> Link {
  (written_serial, written_path) = word.cut(':')
  serial = @serial(line, written_serial)
  paths = @model_of(serial).paths
  if written_path is none and paths is [only] { return Link { serial, path: only } }
  if written_path is some(path) and paths.has(path) { return Link { serial, path } }
  fail line.mistake("{word} has to name one of the paths of {serial}: {paths.join(", ")}")
}

fn Catalog.add_model(edit self, line: Line, kind: Kind) {
  name = @new_name(line, :model)
  paths = (line.settings.get("paths") else "1").split(',').map(path => line.name(path))
  if Set.of(paths).size < paths.size { fail line.mistake("a path is listed twice") }

  @models[name] = Model {
    name,
    kind,
    input_unit: line.required("input"),
    output_unit: if kind is :recorder { equipment.counts } else { line.required("output") },
    gain: line.number("gain"),
    paths,
    axes: axes(line, paths),
    frequency: frequency(line),
  }
}

fn axes(line: Line, paths: [Text]) -> Map<Text, Direction> {
  written = line.settings.get("axes") else return Map()
  listed = written.split(',').map(axis => direction(line, axis))
  if listed.size != paths.size {
    fail line.mistake("axes= needs one AZIMUTH/DIP for each path: {paths.join(", ")}")
  }

  var by_path = Map<Text, Direction>()
  for i, path in paths { by_path[path] = listed[i] }
  by_path
}

fn direction(line: Line, axis: Str) -> Direction {
  [some(azimuth), some(dip)] = axis.split('/').map(angle => Measure.read(angle))
    else fail line.mistake("\"{axis}\" isn't an AZIMUTH/DIP such as 90/0")
  Direction {
    azimuth: line.azimuth(azimuth),
    dip: Dip.of(dip) else fail line.mistake("a dip has to be from -90 to 90, not {dip}"),
  }
}

fn frequency(line: Line) -> Measure {
  hertz = line.measure("frequency") else Measure.whole(1)
  if hertz.is_below(measures.zero) { fail line.mistake("a frequency can't be negative") }
  hertz
}

fn Catalog.add_instrument(edit self, line: Line) {
  serial = @new_name(line, :instrument)
  model = line.required("model")
  if not @models.has(model) { fail line.mistake("no model {model} is described") }
  @model_names[serial] = model
}

fn Catalog.add_station(edit self, line: Line) {
  code = @new_name(line, :station)
  @stations[code] = Station {
    code,
    name: line.settings.get("name"),
    latitude: degrees(line, "latitude", max_latitude),
    longitude: degrees(line, "longitude", max_longitude),
    elevation: coordinate(line, "elevation"),
  }
}

fn Catalog.new_name(edit self, line: Line, category: Category) -> Text {
  [word] = line.operands else fail line.misuse()
  name = line.name(word)
  key = (category, name.lower_ascii())
  if @described_at.get(key) is some(other) {
    fail line.mistake("{category.name} {name} is already described at {other}")
  }

  @described_at[key] = line.written_at
  name
}

fn coordinate(line: Line, key: Str) -> Coordinate? {
  Coordinate { value: try line.measure(key), written: line.settings[key] }
}

fn degrees(line: Line, key: Str, limit: Measure) -> Coordinate? {
  angle = try coordinate(line, key)
  if limit.is_below(angle.value.abs()) {
    fail line.mistake("{key} has to be from -{limit} to {limit}")
  }

  angle
}

// A slow, plain model of the rules. It works on names such as "T1:Z", traces every
// channel on every day, and shares no code with the program.
import csv
import json { Json }
import random { Rng }
import ./descriptions
import ./export_checks { Unexportable }
import ./helpers { described_log, mistakes_in }
import ./history { History }
import ./instruments
import ./inventory
import ./reports
import ./stationxml

table Instrument | serial: Str | model: Str | role: Str | paths: Str | input: Str | output: Str
    | gain: Int {
  s1 | "S1" | "ONE"   | "sensor"    | "Z"     | "m/s" | "V"      | 100
  s2 | "S2" | "ONE"   | "sensor"    | "Z"     | "m/s" | "V"      | 100
  t1 | "T1" | "THREE" | "sensor"    | "Z N E" | "m/s" | "V"      | 200
  m1 | "M1" | "MIC"   | "sensor"    | "Z"     | "Pa"  | "mV"     | 7
  a1 | "A1" | "AMP"   | "amplifier" | "1"     | "V"   | "V"      | 10
  a2 | "A2" | "AMP"   | "amplifier" | "1"     | "V"   | "V"      | 10
  d1 | "D1" | "DUAL"  | "amplifier" | "1 2"   | "mV"  | "V"      | -3
  r1 | "R1" | "REC"   | "recorder"  | "1 2"   | "V"   | "counts" | 1000
  r2 | "R2" | "REC"   | "recorder"  | "1 2"   | "V"   | "counts" | 1000
  q1 | "Q1" | "MONO"  | "recorder"  | "1"     | "mV"  | "counts" | 64
}

table Output | text: Str {
  s1         | "S1:Z"
  s2         | "S2:Z"
  z          | "T1:Z"
  n          | "T1:N"
  e          | "T1:E"
  m1         | "M1:Z"
  a1         | "A1:1"
  a2         | "A2:1"
  d1         | "D1:1"
  d1_second  | "D1:2"
}

table Input | text: Str {
  a1        | "A1:1"
  a2        | "A2:1"
  d1        | "D1:1"
  d1_second | "D1:2"
  r1        | "R1:1"
  r1_second | "R1:2"
  r2        | "R2:1"
  q1        | "Q1:1"
}

table Code | text: Str {
  east     | "EAST"
  west     | "WEST"
}

table Channel | text: Str {
  located     | "00.HHE"
  twin        | "10.EHZ"
  high        | "EHZ"
  low         | "ELZ"
}

table Value | number: Int {
  ten       | 10
  hundred   | 100
  thousand  | 1000
}

// Angles and depths are in tenths, so that the model can add them as whole numbers.
table Turn | tenths: Int {
  north    | 0
  slight   | 125
  west     | 2700
  almost   | 3501
  full     | 3600
}

table Depth | tenths: Int {
  level     | 0
  buried    | 3
  raised    | -15
}

// The azimuth and dip of each path that has them.
table axis_of(link: Str) -> (Int, Int)? {
  "T1:Z" => (0, -900)
  "T1:N" => (0, 0)
  "T1:E" => (900, 0)
  else   => none
}

fn from_tenths(tenths: Int) -> F64 { F64.from_decimal(tenths, -1) }

type Move =
  | next_day
  | calibrate(Output, Value)
  | calibrate_input(Input, Value)
  | install(Code, Instrument)
  | remove(Code, Instrument)
  | swap(Code, Instrument, Instrument)
  | place(Code, Instrument, Turn?, Depth?)
  | plug(Code, Output, Input)
  | unplug(Code, Output, Input)
  | record(Code, Channel, Input, Value)
  | stop(Code, Channel)

data Tap { code: Code, channel: Channel, input: Text, rate: Int }

type World {
  places: List<(Instrument, Code)> = [],
  stances: Map<Instrument, (Int, Int)> = Map(),  // each one's azimuth and depth
  cables: List<(Text, Text)> = [],
  taps: List<Tap> = [],
  calibrations: List<(Int, Text, Int)> = [],
  day: Int = 0,
}

fn owner(link: Str) -> Instrument {
  Instrument.all.first_where(each => link.starts_with(each.serial)) else panic("a known link")
}

fn path_of(link: Str) -> Str { link[3..] }

fn date_of(day: Int) -> Text { "{2000 + day}-01-01" }

fn Move.written(self, day: Int) -> Text {
  (code, step) = match self {
    :next_day => return ""
    :calibrate(link, gain) => return "calibration {date_of(day)} {link.text} gain={gain.number}\n"
    :calibrate_input(link, gain) =>
      return "calibration {date_of(day)} {link.text} gain={gain.number}\n"
    :install(code, one) => (code, "install {one.serial}")
    :remove(code, one) => (code, "remove {one.serial}")
    :swap(code, one, other) => (code, "swap {one.serial} {other.serial}")
    :place(code, one, turn, depth) => (code, "place {one.serial}{settings(turn, depth, " ", "=")}")
    :plug(code, from, to) => (code, "plug {from.text} {to.text}")
    :unplug(code, from, to) => (code, "unplug {from.text} {to.text}")
    :record(code, channel, at, rate) => (code, "record {channel.text} {at.text} rate={rate.number}")
    :stop(code, channel) => (code, "stop {channel.text}")
  }

  "visit {date_of(day)} {code.text}\n{step}\n"
}

fn settings(turn: Turn?, depth: Depth?, before: Str, between: Str) -> Text {
  [("azimuth", turn?.tenths), ("depth", depth?.tenths)]
    .filter_map(((name, tenths)) => "{before}{name}{between}{from_tenths(try tenths)}")
    .join("")
}

// Makes the move, whether or not it's possible, and says whether it was.
fn World.make(edit self, move: Move) -> Bool {
  before = copy self
  match move {
    :next_day => @day += 1
    :calibrate(link, gain) => @calibrations.push((@day, link.text, gain.number))
    :calibrate_input(link, gain) => @calibrations.push((@day, link.text, gain.number))
    :install(code, one) => {
      @places.push((one, code))
      @stances[one] = (0, 0)
    }
    :remove(code, one) => {
      if not @places.has((one, code)) { return false }
      @places.retain(place => place != (one, code))
      @cables.retain(((from, to)) => owner(from) != one and owner(to) != one)
      @taps.retain(tap => owner(tap.input) != one)
    }
    :swap(code, one, other) => {
      if one == other or not @places.has((one, code)) or one.role != other.role { return false }
      @places = @places.filter(place => place.0 != one) + [(other, code)]
      @stances[other] = @stances[one]
      for edit cable in @cables {
        cable.0 = cable.0.replace(one.serial, other.serial)
        cable.1 = cable.1.replace(one.serial, other.serial)
      }

      for edit tap in @taps { tap.input = tap.input.replace(one.serial, other.serial) }
    }
    :place(code, one, turn, depth) => {
      if not @places.has((one, code)) or one.role != "sensor" { return false }
      if turn is some(given) and (given.tenths >= 3600 or one != :t1) { return false }
      was = @stances[one]
      @stances[one] = (turn?.tenths else was.0, depth?.tenths else was.1)
      return turn is not none or depth is not none
    }
    :plug(code, from, to) => {
      if not @places.has((owner(to.text), code)) { return false }
      @cables.push((from.text, to.text))
    }
    :unplug(code, from, to) => {
      if not @places.has((owner(to.text), code)) { return false }
      @cables.retain(cable => cable.0 != from.text or cable.1 != to.text)
    }
    :record(code, channel, input, rate) => {
      @taps.push(Tap { code, channel, input: input.text, rate: rate.number })
    }
    :stop(code, channel) => @taps.retain(tap => tap.code != code or tap.channel != channel)
  }

  self != before and @is_possible()
}

fn World.is_possible(self) -> Bool {
  @places.all(place => @places.count(other => other.0 == place.0) == 1)
    and @calibrations.all(one => @calibrations.count(it => it.0 == one.0 and it.1 == one.1) == 1)
    and @taps.all(tap => @taps.count(it => it.code == tap.code and it.channel == tap.channel) == 1)
    and @taps.all(
      tap => owner(tap.input).role == "recorder" and @places.has((owner(tap.input), tap.code))
    )
    and @taps.all(tap => owner(tap.input).paths.contains(path_of(tap.input)))
    and @cables.all(((from, to)) => {
      @cables.count(other => other.1 == to) == 1
        and [from, to].all(link => owner(link).paths.contains(path_of(link)))
        and Code.all.any(
          code => @places.has((owner(from), code)) and @places.has((owner(to), code))
        )
        and @links_to(to).size < 10
    })
}

// Gives up at 10 links, which only a loop can reach.
fn World.links_to(self, last: Str) -> List<Text> {
  var links: List<Text> = [last]
  while links.size < 10 and @cables.first_where(cable => cable.1 == links[0]) is some(cable) {
    links.insert(0, cable.0)
  }

  links
}

// A channel's rate, each link of its chain with its gain, its azimuth and dip, and its depth.
data Readings { rate: Int, chain: List<(Text, Int)>, direction: (Int, Int)?, depth: Int }
data Span { code: Code, channel: Channel, start: Text, end: Text?, readings: Readings }

fn World.readings(self, code: Code, channel: Channel) -> Readings? {
  tap = try @taps.first_where(tap => tap.code == code and tap.channel == channel)
  chain = @links_to(tap.input).map(link => {
    (link, @calibrations.last_where(each => each.1 == link)?.2 else owner(link).gain)
  })

  // Only a sensor can have been placed, and only its paths have axes.
  (turn, depth) = @stances[owner(chain[0].0)]
  direction = axis_of(chain[0].0).map(((azimuth, dip)) => {
    (if dip.abs() == 900 { 0 } else { (azimuth + turn) % 3600 }, dip)
  })

  Readings { rate: tap.rate, chain, direction, depth }
}

fn time_of(day: Int) -> Text { "{date_of(day)}T00:00:00Z" }

fn modeled_spans(days: [World]) -> List<Span> {
  var spans = List<Span>()
  for code in Code.all {
    for channel in Channel.all {
      for run in days.chunks_by(world => world.readings(code, channel)) {
        readings = run[0].readings(code, channel) else continue
        end_day = run[0].day + run.size
        end: Text? = if end_day < days.size { time_of(end_day) } else { none }
        spans.push(Span { code, channel, start: time_of(run[0].day), end, readings })
      }
    }
  }

  spans
}

fn Readings.problem(self) -> Text? {
  first = @chain[0].0
  if owner(first).role != "sensor" { return "missing link: nothing is plugged into {first}" }
  for i in 1..@chain.size {
    (from, to) = (@chain[i - 1].0, @chain[i].0)
    (gives, takes) = (owner(from).output, owner(to).input)
    if gives != takes {
      return "mismatched units: {from} gives {gives} but {to} takes {takes}"
    }
  }

  none
}

// The files, as someone who reads them would declare them.
data StationFile { station: Text, channels: List<ChannelInFile> }
data ChannelInFile { channel: Text, periods: List<PeriodInFile> }

data PeriodInFile {
  start: Text,
  end: Text?,
  sample_rate: F64,
  azimuth: F64?,
  dip: F64?,
  depth: F64?,
  unit: Text? = none,
  sensitivity: F64? = none,
  conversion_factor: F64? = none,
  problem: Text? = none,
  stages: List<StageInFile>,
}

data StageInFile {
  kind: Text,
  model: Text,
  serial: Text,
  path: Text,
  input_unit: Text,
  output_unit: Text,
  gain: F64,
}

StationFile is Json

fn Span.in_file(self) -> PeriodInFile {
  chain = @readings.chain
  stages = chain.map(((link, gain)) => {
    one = owner(link)
    StageInFile {
      kind: one.role,
      model: one.model,
      serial: one.serial,
      path: path_of(link),
      input_unit: one.input,
      output_unit: one.output,
      gain: F64(gain),
    }
  })

  period = PeriodInFile {
    start: @start,
    end: @end,
    sample_rate: F64(@readings.rate),
    azimuth: @readings.direction.map(angles => from_tenths(angles.0)),
    dip: @readings.direction.map(angles => from_tenths(angles.1)),
    depth: if @readings.depth == 0 { none } else { from_tenths(@readings.depth) },
    stages,
  }

  if @readings.problem() is some(problem) { return PeriodInFile { ..period, problem } }

  var sensitivity = 1
  for (_, gain) in chain { sensitivity *= gain }
  PeriodInFile {
    ..period,
    unit: stages[0].input_unit,
    sensitivity: F64(sensitivity),
    conversion_factor: reciprocal(sensitivity),
  }
}

// Does long division to 12 significant digits, and rounds a tie to even.
fn reciprocal(divisor: Int) -> F64 {
  var digits = 0, places = -1, rest = 1
  while digits < 100_000_000_000 {
    digits = digits * 10 + rest / divisor.abs()
    rest = rest % divisor.abs() * 10
    places += 1
  }

  if rest > 5 * divisor.abs() or (rest == 5 * divisor.abs() and digits % 2 == 1) { digits += 1 }
  F64.from_decimal(digits * divisor.sign(), -places)
}

fn compare_station_files(found: History, spans: [Span]) {
  for code in Code.all {
    runs = spans.filter(span => span.code == code)
    channels = runs.chunks_by(span => span.channel).map(run => {
      ChannelInFile { channel: run[0].channel.text, periods: run.map(span => span.in_file()) }
    })

    written = descriptions.station_json(
      found.catalog.stations[code.text],
      found.timelines_by_station[code.text],
    )
    expect json.decode<StationFile>(written) == StationFile { station: code.text, channels }
  }
}

fn compare_factors(found: History, spans: [Span]) {
  written = descriptions.factors_csv(found)
  var table = csv.named_reader(written, ',')
  for span in spans {
    expect table.next()
    period = span.in_file()
    for (column, text) in [
      ("station", span.code.text),
      ("channel", span.channel.text),
      ("start", period.start[..]),
      ("end", period.end else ""),
      ("unit", period.unit else ""),
      ("problem", period.problem else ""),
    ] {
      expect table.get(column) == text
    }

    expect table.get("sample_rate")?.to_float() == period.sample_rate
    expect table.get("sensitivity")?.to_float() == period.sensitivity
    expect table.get("conversion_factor")?.to_float() == period.conversion_factor
  }

  expect not table.next()
}

fn compare_summary(found: History, spans: [Span]) {
  problems = spans.filter_map(span => {
    dates = if span.end is some(end) { "{span.start} to {end}" } else { "since {span.start}" }
    "{span.code.text} {span.channel.text} {dates}: {try span.readings.problem()}"
  })

  totals = "2 stations, 10 instruments, {spans.size.with_noun("period", "periods")}"
  expect reports.summary(found)
    == problems + ["{totals}, {problems.size} with no conversion factor"]
}

fn tag(name: Str, contents: Str) -> Text { "<{name}>{contents}</{name}>" }

fn dates(start: Str, end: Text?) -> Text {
  "startDate=\"{start}\"{end.map(time => " endDate=\"{time}\"") else ""}"
}

// Both stations are at the same place.
fn position(depth: Int) -> Text {
  "{tag("Latitude", "1")}{tag("Longitude", "2")}{tag("Elevation", "{from_tenths(1001 - depth)}")}"
}

fn Span.names(self, location: Text?) -> Text {
  match @channel {
    :located => `code="HHE" locationCode="00"`
    :twin => `code="EHZ" locationCode="10"`
    else => "code=\"{@channel.text}\" locationCode=\"{location else ""}\""
  }
}

fn Span.includes(self, time: Text) -> Bool { @start <= time < (@end else "never") }

// Whether some exported channel would have two periods at once.
fn has_overlap(spans: [Span], location: Text?) -> Bool {
  spans.any(one => {
    at_once = spans.filter(other => other.code == one.code and other.includes(one.start))
    at_once.count(other => other.names(location) == one.names(location)) > 1
  })
}

fn Span.in_export(self, location: Text?) -> Text {
  period = @in_file()
  var xml = "<Channel {@names(location)} {dates(@start, @end)}>"
  if period.problem is some(problem) { xml += tag("Comment", tag("Value", problem)) }
  xml += position(@readings.depth) + tag("Depth", "{from_tenths(@readings.depth)}")
  if @readings.direction is some((azimuth, dip)) {
    xml += tag("Azimuth", "{from_tenths(azimuth)}") + tag("Dip", "{from_tenths(dip)}")
  }

  xml += tag("SampleRate", "{@readings.rate}")
  for (role, name) in [
    ("sensor", "Sensor"),
    ("recorder", "DataLogger"),
    ("amplifier", "Equipment"),
  ] {
    for stage in period.stages.filter(stage => stage.kind == role) {
      xml += tag(name, tag("Model", stage.model) + tag("SerialNumber", stage.serial))
    }
  }

  if period.sensitivity is some(sensitivity) {
    parts = [
      tag("Value", "{sensitivity}"),
      tag("Frequency", if period.stages[0].serial == "T1" { "5" } else { "1" }),
      tag("InputUnits", tag("Name", period.stages[0].input_unit)),
      tag("OutputUnits", tag("Name", "count")),
    ]

    xml += tag("Response", tag("InstrumentSensitivity", parts.join("")))
  }

  "{xml}</Channel>"
}

// Leaves out the document's first two lines, and its layout.
fn compare_export(found: History, spans: [Span], location: inventory.Code?) {
  if has_overlap(spans, location) {
    expect inventory.of(found, location) fails Unexportable { .. }
    return
  }

  stations = spans.chunks_by(span => span.code).map(run => {
    code = run[0].code.text
    start = run.map(span => span.start).sorted()[0]
    end: Text? = if run.any(span => span.end is none) {
      none
    } else {
      run.filter_map(span => span.end).max()
    }

    heading =
      "<Station code=\"{code}\" {dates(start, end)}>{position(0)}{tag("Site", tag("Name", code))}"
    "{heading}{run.map(span => span.in_export(location)).join("")}</Station>"
  })

  created = (spans.map(span => span.start) + spans.filter_map(span => span.end)).max()
  expected = [
    tag("Source", "stationlog"),
    tag("Created", created else panic("the first moves make periods")),
    `<Network code="VO">` + stations.join("") + "</Network></FDSNStationXML>",
  ]

  written = stationxml.document(inventory.of(found, location), "VO")
  expect written.lines()[2..].map(line => line.trim()).join("") == expected.join("")
}

// What a move adds to this instrument's history.
fn Move.remark(self, subject: Instrument) -> Text? {
  (link, gain) = match self {
    :install(code, one) if one == subject => return "installed at {code.text}"
    :remove(code, one) if one == subject => return "removed from {code.text}"
    :swap(code, one, other) if one == subject =>
      return "removed from {code.text}, replaced by {other.serial}"
    :swap(code, one, other) if other == subject =>
      return "installed at {code.text}, replacing {one.serial}"
    :place(code, one, turn, depth) if one == subject =>
      return "placed at {code.text}{settings(turn, depth, ", ", " ")}"
    :calibrate(link, gain) => (link.text, gain)
    :calibrate_input(link, gain) => (link.text, gain)
    else => return none
  }

  if owner(link) != subject { return none }
  "path {path_of(link)} calibrated, gain {gain.number}"
}

// The lines of an instrument's file, with one space between words and no blank lines.
fn modeled_history(
  one: Instrument,
  world: World,
  made: [(Int, Move)],
  spans: [Span],
) -> List<Text> {
  events = made.filter_map(((day, move)) => "{time_of(day)} {try move.remark(one)}")
  periods = spans.sorted_by(span => span.start[..]).flat_map(span => {
    place = "{span.start} {span.end else "ongoing"} {span.code.text} {span.channel.text}"
    span.readings.chain
      .filter(((link, _)) => owner(link) == one)
      .map(((link, gain)) => "{place} {path_of(link)} {gain}")
  })

  heading: List<Text> = [
    "Serial {one.serial}",
    "Model {one.model} ({one.role})",
    "Nominal gain {one.gain} {one.output} per {one.input}",
    "Station {world.places.first_where(each => each.0 == one)?.1.text else "not installed"}",
  ]

  heading
    + section("Events", "Time Event Note", events)
    + section("Channel periods", "Start End Station Channel Path Gain", periods)
}

fn section(title: Str, columns: Str, rows: List<Text>) -> List<Text> {
  if rows.is_empty() { ["{title}: none"] } else { ["{title}:", "{columns}"] + rows }
}

fn compare_instruments(found: History, world: World, made: [(Int, Move)], spans: [Span]) {
  records = instruments.records(found)
  expect records.size == Instrument.all.size
  for one in Instrument.all {
    written = records[one.serial].text(one.serial, found.catalog.model_of(one.serial))
    squeezed = written.lines().filter(line => line != "").map(line => line.words().list().join(" "))
    expect squeezed == modeled_history(one, world, made, spans)
  }
}

// Without these, few generated logs would ever have a whole chain.
const first_moves: List<Move> = [
  :install(:east, :t1),
  :install(:east, :a1),
  :install(:east, :r1),
  :plug(:east, :z, :a1),
  :plug(:east, :a1, :r1),
  :record(:east, :high, :r1, :hundred),
  :plug(:east, :e, :r1_second),
  :record(:east, :located, :r1_second, :ten),
  :next_day,
]

// Makes a log of the possible moves, and expects each of the others to be refused at its own line.
fn compare(moves: [Move]) {
  var world = World {}, days = List<World>(), made = List<(Int, Move)>()
  var earlier_text = "", today = ""
  for move in first_moves + moves + [Move.next_day] {
    written = move.written(world.day)
    var next = world
    if not next.make(move) {
      refusal = mistakes_in(() => _ = history.read(described_log(today + written + earlier_text)))
      expect refusal.starts_with("log:{(today + written).count("\n")}: ")
      continue
    }

    today += written
    made.push((world.day, move))
    if move is :next_day {
      days.push(world)
      earlier_text = today + earlier_text  // The latest day comes first, so the log is unsorted.
      today = ""
    }

    world = next
  }

  found = history.read(described_log(earlier_text))
  spans = modeled_spans(days)
  compare_station_files(found, spans)
  compare_factors(found, spans)
  compare_summary(found, spans)
  compare_export(found, spans, none)
  compare_export(found, spans, "00")
  compare_export(found, spans, "10")
  compare_instruments(found, world, made, spans)
}

test "the files and the refusals match the model's" (days_of_moves: [List<Move>; 4]) {
  compare(days_of_moves.flat_map(moves => moves + [Move.next_day]))
}

fn pick<T: Copy>(edit rng: Rng, choices: [T]) -> T { choices[rng.below(choices.size)] }

// Returns a move of one kind. The kinds that build up a station are there more than once.
fn random_move(edit rng: Rng, kind: Int) -> Move {
  (code, channel, value) =
    (pick(edit rng, Code.all), pick(edit rng, Channel.all), pick(edit rng, Value.all))
  (one, other) = (pick(edit rng, Instrument.all), pick(edit rng, Instrument.all))
  (from, to) = (pick(edit rng, Output.all), pick(edit rng, Input.all))
  match kind {
    0..=2 => :next_day
    3 => :calibrate(from, value)
    4 => :calibrate_input(to, value)
    5..=7 => :install(code, one)
    8 => :remove(code, one)
    9..=10 => :swap(code, one, other)
    11..=15 => :plug(code, from, to)
    16 => :unplug(code, from, to)
    17..=18 => :record(code, channel, to, value)
    19 => :place(code, one, pick(edit rng, Turn.all), none)
    20 => :place(code, one, none, pick(edit rng, Depth.all))
    21 => :place(code, one, pick(edit rng, Turn.all), pick(edit rng, Depth.all))
    else => :stop(code, channel)
  }
}

// Most generated moves are impossible, so the test above seldom gets far from its first moves. This
// one draws again until a move is possible, and keeps only a few of those that weren't.
test "a long, busy log matches the model's too" (seed: u64) {
  var rng = random.new(seed), world = World {}, moves = List<Move>()
  for move in first_moves { _ = world.make(move) }
  for _ in 0..70 {
    kind = rng.below(23)
    for _ in 0..40 {
      move = random_move(edit rng, kind)
      var next = world
      is_possible = next.make(move)
      if is_possible or rng.below(100) == 0 { moves.push(move) }
      if is_possible {
        world = next
        break
      }
    }
  }

  compare(moves)
}

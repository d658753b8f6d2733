import ./helpers { described_log, log, mistakes_in }
import ./lines { LogFile }

fn events_of(files: [LogFile]) -> List<Event> {
  all_lines = lines.split(files)
  read(all_lines, catalog.read(all_lines))
}

fn mistakes(text: Str) -> Text { mistakes_in(() => _ = events_of(described_log(text))) }

test "events are in order of time, and then as they were written" {
  events = events_of(described_log("""
    visit 2024-01-02 EAST note=Ash
      remove S1 R1
    calibration 2024-01-02 S1 gain=99
    visit 2024-01-01 EAST
      install S1
    """))
  expect events.map(event => event.place.line) == [5, 2, 2, 3]
  expect events[1].action == :work("EAST", :remove("S1")) and events[1].note == "Ash"
  expect events[2].action == :work("EAST", :remove("R1"))
  expect events[3].action is :calibrate(Link { serial: "S1", path: "Z" }, _)
}

test "events are ordered by the instant that they mean, and then by the order of their files" {
  first = described_log("visit 2024-01-01T23:00-10:00 EAST\ninstall S1")
  second =
    log("visit 2024-01-02T09:00 EAST\ninstall S2\nvisit 2024-01-02T08:59:59 EAST\ninstall T1")
  expect events_of(first + second).map(event => event.action)
    == ["T1", "S1", "S2"].map(serial => Action.work("EAST", :install(serial)))
  expect events_of(second + first).map(event => event.action)
    == ["T1", "S2", "S1"].map(serial => Action.work("EAST", :install(serial)))
}

test "a calibration needs its time and its path, and a visit its time and its station" {
  expect mistakes("calibration S1 gain=1\nvisit EAST") == """
    log:1: wrong number of words, expected: calibration TIME SERIAL:PATH gain=NUMBER [note=TEXT]
    log:2: wrong number of words, expected: visit TIME STATION [note=TEXT]
    """
}

test "a step belongs to the visit just above it, in the same file" {
  message = "install has to follow a visit, or another of its steps"
  expect mistakes("install S1") == "log:1: {message}"
  expect mistakes("visit 2024-01-01 EAST\nstation NEW\ninstall S1") == "log:3: {message}"

  next_file = log("install S1", "next")
  expect mistakes_in(() => _ = events_of(described_log("visit 2024-01-01 EAST") + next_file))
    == "next:1: {message}"
}

test "if only a visit's own line is commented out, its steps belong to the visit above" {
  [first, second] = events_of(described_log("""
    visit 2025-01-01 EAST
      stop A
    # visit 2025-06-01 WEST
      stop B
    """))
    else panic("there are two steps")
  expect second.time == first.time and second.action == :work("EAST", :stop("B"))
}

test "a faulty visit's steps are only blamed for their own mistakes" {
  expect mistakes("visit 2024-01-01 NORTH\ninstall S1\ninstall S9")
    == "log:1: no station NORTH is described\nlog:3: no instrument S9 is described"
}

test "a step has to suit its instruments" {
  expect mistakes("""
    visit 2024-01-01 EAST
      plug R1:1 A1
      plug A1 S1
      plug T1 A1
      swap S1 A1
      record HHZ A1 rate=100
      record HHZ R1:1 rate=-1
      install
    """)
    == """
      log:2: R1 is a recorder, so no cable can lead from it
      log:3: S1 is a sensor, so no cable can lead into it
      log:4: T1 has to name one of the paths of T1: Z, N, E
      log:5: S1 can only be swapped for another sensor
      log:6: A1 isn't a recorder
      log:7: a rate can't be negative
      log:8: wrong number of words, expected: install SERIAL...
      """
}

test "a path has one calibration at a time" {
  expect mistakes("""
    calibration 2024-01-01 T1:Z gain=1
    calibration 2024-01-01 T1:N gain=2
    calibration 2024-01-01T01:00+01:00 T1:Z gain=3
    """)
    == "log:3: T1:Z already has a calibration for this time, at log:1"
}

test "a placing needs one sensor, and an azimuth or a depth that suits it" {
  usage = "expected: place SERIAL [azimuth=DEGREES] [depth=METERS]"
  expect mistakes("""
    visit 2024-01-01 EAST
      place T1
      place T1 S1 depth=1
      place A1 depth=1
      place R1 depth=1
      place M1 azimuth=0 depth=1
      place T1 azimuth=360
      place T1 azimuth=-1
      place T1 azimuth=north
      place T1 azimuth=1 depth=
      place T1 azimuth=359.999
      place M1 depth=-2
    """)
    == """
      log:2: azimuth= or depth= is needed, {usage}
      log:3: wrong number of words, {usage}
      log:4: A1 isn't a sensor
      log:5: R1 isn't a sensor
      log:6: M1 can't have an azimuth, since its model MIC has no axes
      log:7: an azimuth has to be from 0 to below 360, not 360
      log:8: an azimuth has to be from 0 to below 360, not -1
      log:9: azimuth=north isn't a number
      log:10: depth= isn't a number
      """
}

const needs_time = "so give this one a time of day"

test "a visit or a calibration with only a date can't follow a later one of that day" {
  expect mistakes("""
    visit 2025-01-01T10:00 EAST
      place T1 depth=1
    visit 2025-01-01 EAST note="Afternoon"
      place T1 depth=2
    calibration 2025-01-01T10:00 S1:Z gain=1100
    calibration 2025-01-01 S1 gain=1196.5 note="Done again"
    """)
    == """
      log:3: a date alone means midnight, which is before the visit at log:1, {needs_time}
      log:6: a date alone means midnight, which is before the calibration at log:5, {needs_time}
      """
}

test "in any other case, a date means midnight" {
  day = described_log("""
    visit 2025-01-01 EAST note="The date comes first"
      place T1 depth=1
    visit 2025-01-01T10:00 EAST
      place T1 depth=2
    visit 2025-01-01 WEST note="Another station"
    visit 2025-01-01T00:00 EAST note="Midnight is spelled out"
      place T1 depth=3
    visit 2025-02-01T07:00+08:00 EAST note="Still January in UTC"
      place T1 depth=4
    visit 2025-02-01 EAST
      place T1 depth=5
    calibration 2025-03-01T10:00 T1:Z gain=1100
    calibration 2025-03-01 T1:N gain=1100 note="Another path"
    """)
  other = log("visit 2025-01-01 EAST\nplace T1 azimuth=10", "other")
  expect events_of(day + other).map(event => "{event.place}").join(" ")
    == "log:2 log:7 other:2 log:4 log:9 log:11 log:13 log:12"
}

test "a file that's given twice isn't below itself" {
  text = "visit 2025-01-01 EAST\nvisit 2025-01-01T10:00 EAST"
  expect events_of(described_log(text) + log(text)).is_empty()
}

// Times around the start of 1970, where rounding toward zero would get the day wrong. `day` and
// `second` are in UTC.
table Written   | text: Str                | day: Int | second: Int {
  eve           | "1969-12-31"             | -1       | 0
  eve_morning   | "1969-12-31T10:00"       | -1       | 36_000
  still_eve     | "1970-01-01T07:00+08:00" | -1       | 82_800
  date          | "1970-01-01"             | 0        | 0
  midnight      | "1970-01-01T00:00"       | 0        | 0
  local_morning | "1970-01-01T08:00+08:00" | 0        | 0
  first_second  | "1970-01-01T00:00:01"    | 0        | 1
  local_eve     | "1969-12-31T20:00-10:00" | 0        | 21_600
  last_second   | "1970-01-01T23:59:59Z"   | 0        | 86_399
  next_date     | "1970-01-02"             | 1        | 0
}

table Topic | keyword: Str  | rest: Str {
  east      | "visit"       | "EAST"
  west      | "visit"       | "WEST"
  vertical  | "calibration" | "T1:Z gain=1"
  north     | "calibration" | "T1:N gain=1"
}

fn files_of(texts: [Text]) -> List<LogFile> {
  var files = described_log("")
  for number, text in texts { files += log(text, "{number}") }
  files
}

test "a date alone is refused exactly if it would jump ahead of a line above it, on its day" (
  drawn: [List<(Topic, Written)>; 2],
) {
  var texts = List<Text>(), expected = List<Text>(), calibrated = Set<(Topic, Int, Int)>()
  for file, rows in drawn {
    var text = "", above = List<(Topic, Written)>()
    for (topic, time) in rows {
      // Two calibrations for one time are another mistake.
      key = (topic, time.day, time.second)
      if topic.keyword == "calibration" and calibrated.has(key) { continue }
      calibrated.add(key)

      later =
        above.find_where(((other, at)) => other == topic and at.day == time.day and at.second > 0)
      if time is :eve | :date | :next_date and later is some(index) {
        named = "the {topic.keyword} at {file}:{index + 1}"
        expected.push(
          "{file}:{above.size + 1}: a date alone means midnight, which is before {named}, {needs_time}"
        )
      }

      text.add("{topic.keyword} {time.text} {topic.rest}\n")
      above.push((topic, time))
    }

    texts.push(text)
  }

  expect mistakes_in(() => _ = events_of(files_of(texts))) == expected.join("\n")
}

test "two files can't give one sensor different depths at the same time" {
  visit = "visit 2025-01-01 EAST\nplace T1"
  files = files_of(["{visit} depth=1", "{visit} azimuth=10 depth=2"])
  expect mistakes_in(() => _ = events_of(files))
    == "1:2: T1 is given depth=2 here, but depth=1 for the same time at 0:2"
}

test "a placing is compared even with one that its own file overrides" {
  files = files_of([
    "visit 2025-01-01 EAST\nplace T1 depth=1\nplace T1 depth=2",
    "visit 2025-01-01T08:00+08:00 EAST\nplace T1 depth=2",
  ])

  expect mistakes_in(() => _ = events_of(files))
    == "1:2: T1 is given depth=2 here, but depth=1 for the same time at 0:2"
}

test "two files may agree on a placing, and within one the later wins" {
  visit = "visit 2025-01-01 EAST\nplace T1"
  files = files_of(["{visit} depth=2", "{visit} azimuth=40 depth=2.0\n{visit} azimuth=12"])
  expect events_of(files).map(event => "{event.place}") == ["0:2", "1:2", "1:4"]
}

// The first two are the same visit.
table Occasion | text: Str                               | key: Int {
  usual        | "2025-01-01 EAST\nplace T1"             | 0
  with_offset  | "2025-01-01T08:00+08:00 EAST\nplace T1" | 0
  other_time   | "2024-12-31T23:59:59 EAST\nplace T1"    | 1
  other_place  | "2025-01-01 WEST\nplace T1"             | 2
  other_sensor | "2025-01-01 EAST\nplace T2"             | 3
}

table Amount | text: Str | number: Int {
  zero       | "0"       | 0
  minus_zero | "-0.0"    | 0
  ten        | "10"      | 10
  also_ten   | "1e1"     | 10
  twenty     | "20"      | 20
}

data Drawn { occasion: Occasion, azimuth: Amount?, depth: Amount? }

fn Drawn.written(self) -> Text {
  azimuth = @azimuth.map(amount => " azimuth={amount.text}") else ""
  depth = @depth.map(amount => " depth={amount.text}") else ""
  "visit {@occasion.text}{azimuth}{depth}\n"
}

fn Drawn.contradicts(self, other: Drawn) -> Bool {
  @occasion.key == other.occasion.key
    and [(@azimuth, other.azimuth), (@depth, other.depth)].any(
      pair => pair is (some(one), some(another)) and one.number != another.number
    )
}

fn files_of_placings(drawn: [List<Drawn>]) -> List<LogFile> {
  texts = drawn.map(rows => rows.map(row => row.written()).join(""))
  files_of(texts + ["instrument T2 model=THREE"])
}

// The last azimuth and depth that the events give each sensor, for each station and time.
fn outcome(events: [Event]) -> Map<(Text, Moment, Text, Text), Measure> {
  var last = Map<(Text, Moment, Text, Text), Measure>()
  for event in events {
    :work(station, :place(serial, placing)) = event.action else continue
    if placing.azimuth is some(azimuth) { last[(station, event.time, serial, "azimuth")] = azimuth }
    if placing.depth is some(depth) { last[(station, event.time, serial, "depth")] = depth }
  }

  last
}

test "each placing that contradicts an earlier file is refused, or else their order can't matter" (
  any_rows: [List<Drawn>; 3],
) {
  most = each(1, 2, 20)  // Few long files agree.
  drawn = any_rows.map(rows => {
    copy rows.filter(row => row.azimuth is not none or row.depth is not none).first_items(most)
  })

  // For each line that's to be refused, the lines that it may name.
  var expected = List<(Text, List<Text>)>(), earlier = List<(Text, Drawn)>()
  for file, rows in drawn {
    var placed = List<(Text, Drawn)>()
    for index, row in rows { placed.push(("{file}:{2 * index + 2}", row)) }
    for (place, row) in placed {
      others = earlier.filter(other => other.1.contradicts(row)).map(other => other.0)
      if not others.is_empty() { expected.push((place, others)) }
    }

    earlier += placed
  }

  files = files_of_placings(drawn)
  found = mistakes_in(() => _ = events_of(files))
  expect found.lines().size == expected.size
  for index, (place, others) in expected {
    mistake = found.lines()[index]
    expect mistake.starts_with("{place}: ") and others.any(other => mistake.ends_with(" {other}"))
  }

  if expected.is_empty() {
    expect outcome(events_of(files)) == outcome(events_of(files.reversed()))
  }
}

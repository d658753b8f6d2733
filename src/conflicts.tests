import ./events { Event, events_of, mistakes }
import ./helpers { described_log, log, mistakes_in }
import ./lines { LogFile }

test "a path has one calibration at a time" {
  expect mistakes("""
    calibration 2024-01-01 T1:Z gain=1
    calibration 2024-01-01 T1:N gain=2
    calibration 2024-01-01T01:00+01:00 T1:Z gain=3
    """)
    == "log:3: T1:Z already has a calibration for this time, at log:1"
}

const needs_time = "so give this one a time of day"

test "a visit or a calibration with only a date can't follow a later one of that day" {
  expect mistakes("""
    visit 2025-01-01T10:00 EAST
      place T1 depth=1
    visit 2025-01-01 EAST note="Afternoon"
      place T1 depth=2
    calibration 2025-01-01T10:00 S1:Z gain=1100
    calibration 2025-01-01 S1 gain=1196.5 note="Done again"
    """)
    == """
      log:3: a date alone means midnight, which is before the visit at log:1, {needs_time}
      log:6: a date alone means midnight, which is before the calibration at log:5, {needs_time}
      """
}

test "in any other case, a date means midnight" {
  day = described_log("""
    visit 2025-01-01 EAST note="The date comes first"
      place T1 depth=1
    visit 2025-01-01T10:00 EAST
      place T1 depth=2
    visit 2025-01-01 WEST note="Another station"
    visit 2025-01-01T00:00 EAST note="Midnight is spelled out"
      place T1 depth=3
    visit 2025-02-01T07:00+08:00 EAST note="Still January in UTC"
      place T1 depth=4
    visit 2025-02-01 EAST
      place T1 depth=5
    calibration 2025-03-01T10:00 T1:Z gain=1100
    calibration 2025-03-01 T1:N gain=1100 note="Another path"
    """)
  other = log("visit 2025-01-01 EAST\nplace T1 azimuth=10", "other")
  expect events_of(day + other).map(event => "{event.written_at}").join(" ")
    == "log:2 log:7 other:2 log:4 log:9 log:11 log:13 log:12"
}

test "a file that's given twice isn't below itself" {
  text = "visit 2025-01-01 EAST\nvisit 2025-01-01T10:00 EAST"
  expect events_of(described_log(text) + log(text)).is_empty()
}

// Times around the start of 1970, where rounding toward zero would get the day wrong. `day` and
// `second` are in UTC.
table Written   | text: Str                | day: Int | second: Int {
  eve           | "1969-12-31"             | -1       | 0
  eve_morning   | "1969-12-31T10:00"       | -1       | 36_000
  still_eve     | "1970-01-01T07:00+08:00" | -1       | 82_800
  date          | "1970-01-01"             | 0        | 0
  midnight      | "1970-01-01T00:00"       | 0        | 0
  local_morning | "1970-01-01T08:00+08:00" | 0        | 0
  first_second  | "1970-01-01T00:00:01"    | 0        | 1
  local_eve     | "1969-12-31T20:00-10:00" | 0        | 21_600
  last_second   | "1970-01-01T23:59:59Z"   | 0        | 86_399
  next_date     | "1970-01-02"             | 1        | 0
}

table Topic | keyword: Str  | rest: Str {
  east      | "visit"       | "EAST"
  west      | "visit"       | "WEST"
  vertical  | "calibration" | "T1:Z gain=1"
  north     | "calibration" | "T1:N gain=1"
}

fn files_of(texts: [Text]) -> List<LogFile> {
  var files = described_log("")
  for number, text in texts { files += log(text, "{number}") }
  files
}

test "a date alone is refused exactly if it would jump ahead of a line above it, on its day" (
  drawn: [List<(Topic, Written)>; 2],
) {
  var texts = List<Text>(), expected = List<Text>(), calibrated = Set<(Topic, Int, Int)>()
  for file, rows in drawn {
    var text = "", above = List<(Topic, Written)>()
    for (topic, time) in rows {
      // Two calibrations for one time are another mistake.
      key = (topic, time.day, time.second)
      if topic.keyword == "calibration" and calibrated.has(key) { continue }
      calibrated.add(key)

      later =
        above.find_where(((other, at)) => other == topic and at.day == time.day and at.second > 0)
      if time is :eve | :date | :next_date and later is some(index) {
        named = "the {topic.keyword} at {file}:{index + 1}"
        expected.push(
          "{file}:{above.size + 1}: a date alone means midnight, which is before {named}, {needs_time}"
        )
      }

      text.add("{topic.keyword} {time.text} {topic.rest}\n")
      above.push((topic, time))
    }

    texts.push(text)
  }

  expect mistakes_in(() => _ = events_of(files_of(texts))) == expected.join("\n")
}

test "two files can't give one sensor different depths at the same time" {
  visit = "visit 2025-01-01 EAST\nplace T1"
  files = files_of(["{visit} depth=1", "{visit} azimuth=10 depth=2"])
  expect mistakes_in(() => _ = events_of(files))
    == "1:2: T1 is given depth=2 here, but depth=1 for the same time at 0:2"
}

test "a placing is compared even with one that its own file overrides" {
  files = files_of([
    "visit 2025-01-01 EAST\nplace T1 depth=1\nplace T1 depth=2",
    "visit 2025-01-01T08:00+08:00 EAST\nplace T1 depth=2",
  ])

  expect mistakes_in(() => _ = events_of(files))
    == "1:2: T1 is given depth=2 here, but depth=1 for the same time at 0:2"
}

test "two files may agree on a placing, and within one the later wins" {
  visit = "visit 2025-01-01 EAST\nplace T1"
  files = files_of(["{visit} depth=2", "{visit} azimuth=40 depth=2.0\n{visit} azimuth=12"])
  expect events_of(files).map(event => "{event.written_at}") == ["0:2", "1:2", "1:4"]
}

// The first two are the same visit.
table Occasion | text: Str                               | key: Int {
  usual        | "2025-01-01 EAST\nplace T1"             | 0
  with_offset  | "2025-01-01T08:00+08:00 EAST\nplace T1" | 0
  other_time   | "2024-12-31T23:59:59 EAST\nplace T1"    | 1
  other_place  | "2025-01-01 WEST\nplace T1"             | 2
  other_sensor | "2025-01-01 EAST\nplace T2"             | 3
}

table Amount | text: Str | number: Int {
  zero       | "0"       | 0
  minus_zero | "-0.0"    | 0
  ten        | "10"      | 10
  also_ten   | "1e1"     | 10
  twenty     | "20"      | 20
}

data Drawn { occasion: Occasion, azimuth: Amount?, depth: Amount? }

fn Drawn.written(self) -> Text {
  azimuth = @azimuth.map(amount => " azimuth={amount.text}") else ""
  depth = @depth.map(amount => " depth={amount.text}") else ""
  "visit {@occasion.text}{azimuth}{depth}\n"
}

fn Drawn.contradicts(self, other: Drawn) -> Bool {
  @occasion.key == other.occasion.key
    and [(@azimuth, other.azimuth), (@depth, other.depth)].any(
      pair => pair is (some(one), some(another)) and one.number != another.number
    )
}

fn files_of_placings(drawn: [List<Drawn>]) -> List<LogFile> {
  texts = drawn.map(rows => rows.map(row => row.written()).join(""))
  files_of(texts + ["instrument T2 model=THREE"])
}

// The last azimuth and depth that the events give each sensor, for each station and time.
fn outcome(events: [Event]) -> Map<(Text, Moment, Text, Text), Measure> {
  var last = Map<(Text, Moment, Text, Text), Measure>()
  for event in events {
    :work(station, :place(serial, placing)) = event.action else continue
    if placing.azimuth is some(azimuth) { last[(station, event.time, serial, "azimuth")] = azimuth }
    if placing.depth is some(depth) { last[(station, event.time, serial, "depth")] = depth }
  }

  last
}

test "each placing that contradicts an earlier file is refused, or else their order can't matter" (
  any_rows: [List<Drawn>; 3],
) {
  most = each(1, 2, 20)  // Few long files agree.
  drawn = any_rows.map(rows => {
    copy rows.filter(row => row.azimuth is not none or row.depth is not none).first_items(most)
  })

  // For each line that's to be refused, the lines that it may name.
  var expected = List<(Text, List<Text>)>(), earlier = List<(Text, Drawn)>()
  for file, rows in drawn {
    var placed = List<(Text, Drawn)>()
    for index, row in rows { placed.push(("{file}:{2 * index + 2}", row)) }
    for (written_at, row) in placed {
      others = earlier.filter(other => other.1.contradicts(row)).map(other => other.0)
      if not others.is_empty() { expected.push((written_at, others)) }
    }

    earlier += placed
  }

  files = files_of_placings(drawn)
  found = mistakes_in(() => _ = events_of(files))
  expect found.lines().size == expected.size
  for index, (written_at, others) in expected {
    mistake = found.lines()[index]
    expect mistake.starts_with("{written_at}: ")
      and others.any(other => mistake.ends_with(" {other}"))
  }

  if expected.is_empty() {
    expect outcome(events_of(files)) == outcome(events_of(files.reversed()))
  }
}

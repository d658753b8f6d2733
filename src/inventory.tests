import time
import ./helpers { described_log }

fn inventory_of(text: Str) -> Inventory { of(history.read(described_log(text))) }

const rim = "station RIM latitude=-8.25 longitude=1e-5 elevation=2890.1"

fn year_of(moment: Moment?) -> Text { moment.map(it => "{time.date(it).year}") else "open" }

test "a station runs from its earliest start to its latest end, and has none while a period is open" {
  (later, expected) = each(
    ("", "1950 to open, created 1952"),
    ("visit 1953-01-01 RIM\nstop A", "1950 to open, created 1953"),
    ("visit 1953-01-01 RIM\nstop Z\nvisit 1954-01-01 RIM\nstop A", "1950 to 1954, created 1954"),
    (
      "visit 1953-01-01 RIM\nremove R1\nvisit 1960-01-01 RIM\ninstall S1",
      "1950 to 1953, created 1953",
    ),
  )
  found = inventory_of("""
    {rim}
    visit 1949-01-01 RIM
      install R1
    visit 1950-01-01 RIM
      record Z R1:1 rate=1
    visit 1952-01-01 RIM
      record A R1:2 rate=1
    {later}
    """)
  [station] = found.stations else panic("one station has periods")
  expect "{year_of(station.start)} to {year_of(station.end)}, created {year_of(found.created)}"
    == expected
}

test "a station or a channel with no period is neither exported nor refused" {
  visit = "visit 2024-01-01 CAMP\ninstall R1\nrecord A.B.C R1:1 rate=1\nstop A.B.C"
  expect inventory_of("station CAMP\n{visit}")
    == Inventory { created: Moment.epoch(), stations: [] }
}

test "a station's code names its site, unless it has a name" {
  (setting, name) = each(("", "RIM"), ("name=", "RIM"), (`name=" "`, "RIM"), ("name=Rim", "Rim"))
  found = inventory_of("{rim} {setting}\nvisit 2024-01-01 RIM\ninstall R1\nrecord Z R1:1 rate=1")
  expect found.stations[0].name == name
}

test "every missing coordinate and unusable channel name is reported, and just once" {
  expect inventory_of("""
    station TOP latitude=0 elevation=0
    station CAMP
    visit 2024-01-01 TOP
      install R2
      record 00.HHZ R2:1 rate=1
    visit 2024-01-01 CAMP
      install R1
      record Z. R1:1 rate=1
      record VO.00.HHZ R1:1 rate=1
      record A..B R1:1 rate=1
    calibration 2024-02-01 R1:1 gain=5
    visit 2024-03-01 CAMP
      stop Z.
    """) fails Unexportable {
    problems: [
      "station CAMP has no latitude",
      "station CAMP has no longitude",
      "station CAMP has no elevation",
      "channel A..B at CAMP isn't named CODE or LOCATION.CODE",
      "channel VO.00.HHZ at CAMP isn't named CODE or LOCATION.CODE",
      "channel Z. at CAMP isn't named CODE or LOCATION.CODE",
      "station TOP has no longitude",
    ],
  }
}

// Records the channel in each year whose mark isn't a space. A new digit is a new rate.
fn recorded_in(years: Str, channel: Str) -> Text {
  var text = "", before: u8 = ' '
  for at, mark in "{years} ".bytes {
    if mark == before { continue }
    text.add("visit {2000 + at}-01-01 RIM\n")
    if before != ' ' { text.add("stop {channel}\n") }
    if mark != ' ' { text.add("record {channel} R1:1 rate={Char(mark)}\n") }
    before = mark
  }

  text
}

test "two names for one channel are refused exactly if they're recorded at once" (
  marks: [(Bool?, Bool?); 6],
) {
  bare = marks.map(((mark, _)) => mark_text(mark)).join("")
  located = marks.map(((_, mark)) => mark_text(mark)).join("")
  found = history.read(described_log("""
    {rim}
    visit 1999-01-01 RIM
      install R1
    {recorded_in(bare, "Z")}
    {recorded_in(located, "00.Z")}
    """))
  if marks.find_where(((one, other)) => one is not none and other is not none) is some(at) {
    expect of(found, "00") fails Unexportable {
      problems: ["channels Z and 00.Z at RIM would both be 00.Z at {2000 + at}-01-01T00:00:00Z"],
    }
  } else {
    channels = of(found, "00").stations.flat_map(station => station.channels)
    expect channels.all(channel => channel.location == "00" and channel.code == "Z")
    expect channels.sum(channel => channel.periods.size) == found.periods().size
  }
}

fn mark_text(mark: Bool?) -> Text {
  mark.map(is_fast => if is_fast { "2" } else { "1" }) else " "
}

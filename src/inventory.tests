import time
import ./helpers { described_log }

pub fn inventory_of(text: Str) -> Inventory { of(history.read(described_log(text))) }

pub const rim = "station RIM latitude=-8.25 longitude=1e-5 elevation=2890.1"

fn year_of(moment: Moment?) -> Text { moment.map(it => "{time.date(it).year}") else "open" }

test "a station runs from its earliest start to its latest end, and has none while a period is open" {
  (later, expected) = each(
    ("", "1950 to open, created 1952"),
    ("visit 1953-01-01 RIM\nstop A", "1950 to open, created 1953"),
    ("visit 1953-01-01 RIM\nstop Z\nvisit 1954-01-01 RIM\nstop A", "1950 to 1954, created 1954"),
    (
      "visit 1953-01-01 RIM\nremove R1\nvisit 1960-01-01 RIM\ninstall S1",
      "1950 to 1953, created 1953",
    ),
  )
  found = inventory_of("""
    {rim}
    visit 1949-01-01 RIM
      install R1
    visit 1950-01-01 RIM
      record Z R1:1 rate=1
    visit 1952-01-01 RIM
      record A R1:2 rate=1
    {later}
    """)
  [station] = found.stations else panic("one station has periods")
  expect "{year_of(station.start)} to {year_of(station.end)}, created {year_of(found.created)}"
    == expected
}

test "a station or a channel with no period is neither exported nor refused" {
  visit = "visit 2024-01-01 CAMP\ninstall R1\nrecord A.B.C R1:1 rate=1\nstop A.B.C"
  expect inventory_of("station CAMP\n{visit}")
    == Inventory { created: Moment.epoch(), stations: [] }
}

test "a station's code names its site, unless it has a name" {
  (setting, name) = each(("", "RIM"), ("name=", "RIM"), (`name=" "`, "RIM"), ("name=Rim", "Rim"))
  found = inventory_of("{rim} {setting}\nvisit 2024-01-01 RIM\ninstall R1\nrecord Z R1:1 rate=1")
  expect found.stations[0].name == name
}

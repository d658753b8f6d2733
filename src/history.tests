import time
import ./helpers { described_log, mistakes_in }

const opening = """
  visit 2024-01-01 EAST
    install T1 A1 R1
    plug T1:Z A1
    plug A1 R1:1
    record HHZ R1:1 rate=100
  """

fn described_periods(text: Str) -> List<Text> {
  history = read(described_log(text))
  history.periods().map(each => {
    Period { start, end, setup } = each.period
    dates = "{time.date(start)}..{end.map(moment => "{time.date(moment)}") else ""}"
    stages = setup.stages.map(stage => "{stage.link}={stage.gain}").join(" ")
    "{each.station} {each.channel} {dates} {stages} at {setup.rate}"
  })
}

// Continues the opening visit, and leaves out the year and the usual rate.
fn periods_after(text: Str) -> List<Text> {
  described_periods("{opening}\n{text}")
    .map(period => { period.replace("2024-", "").replace(" at 100", "") })
}

test "what doesn't affect a channel's readings doesn't begin a period" {
  change = each(
    "",
    "unplug A1 R1:1\nplug A1 R1:1",
    "stop HHZ\nrecord HHZ R1:1 rate=1e2",
    "swap A1 A2\nvisit 2024-02-01 EAST\nswap A2 A1",
    "install S1\nplug S1 R1:2",
    "calibration 2024-03-01 T1:Z gain=200.0",
    "calibration 2024-03-01 T1:N gain=5",
    "calibration 2024-03-01 A2 gain=5",
  )
  expect periods_after("visit 2024-02-01 EAST\n{change}")
    == ["EAST HHZ 01-01.. T1:Z=200 A1:1=10 R1:1=1000"]
}

test "what affects a channel's readings begins a period" {
  (change, stages) = each(
    ("swap A1 A2", "T1:Z=200 A2:1=10 R1:1=1000"),
    ("unplug T1:Z A1\nplug T1:N A1", "T1:N=200 A1:1=10 R1:1=1000"),
    ("stop HHZ\nrecord HHZ R1:1 rate=50", "T1:Z=200 A1:1=10 R1:1=1000 at 50"),
    ("remove T1", "A1:1=10 R1:1=1000"),
    ("calibration 2024-02-01 A1 gain=-10", "T1:Z=200 A1:1=-10 R1:1=1000"),
  )
  expect periods_after("visit 2024-02-01 EAST\n{change}")
    == ["EAST HHZ 01-01..02-01 T1:Z=200 A1:1=10 R1:1=1000", "EAST HHZ 02-01.. {stages}"]
}

test "a change beyond a missing link doesn't begin a period" {
  change = each("swap T1 S1", "place T1 azimuth=5 depth=5")
  expect periods_after("unplug A1 R1:1\nvisit 2024-02-01 EAST\n{change}")
    == ["EAST HHZ 01-01.. R1:1=1000"]
}

test "turning a sensor splits all but its vertical channel, and burying it splits them all" {
  found = read(described_log("""
    instrument T2 model=THREE
    {opening}
      plug T1:E R1:2
      record HHE R1:2 rate=100
    visit 2024-02-01 EAST
      place T1 azimuth=12
    visit 2024-03-01 EAST
      place T1 depth=2
    visit 2024-04-01 EAST
      place T1 azimuth=40
      place T1 azimuth=12.0
    visit 2024-05-01 EAST
      swap T1 T2
    visit 2024-06-01 EAST
      place T2 azimuth=12 depth=2
    visit 2024-07-01 EAST
      remove T2
      install T2
      plug T2:E R1:2
    """))
  periods = found.periods().map(each => {
    Period { start, setup, .. } = each.period
    direction = setup.direction.map(it => "{it.azimuth}/{it.dip}") else "none"
    "{each.channel} {time.date(start).month} {direction} {setup.depth}"
  })

  expect periods[..5]
    == ["HHE 1 90/0 0", "HHE 2 102/0 0", "HHE 3 102/0 2", "HHE 5 102/0 2", "HHE 7 90/0 0"]
  expect periods[5..] == ["HHZ 1 0/-90 0", "HHZ 3 0/-90 2", "HHZ 5 0/-90 2", "HHZ 7 none 0"]
}

test "a calibration follows its instrument to the next station" {
  expect periods_after("""
    visit 2024-03-01 WEST
      install T1 R1
      plug T1:Z R1:2
      record EHZ R1:2 rate=50
    visit 2024-02-01 EAST
      remove T1 R1
    calibration 2024-02-15 T1:Z gain=190
    """)
    == [
      "EAST HHZ 01-01..02-01 T1:Z=200 A1:1=10 R1:1=1000",
      "WEST EHZ 03-01.. T1:Z=190 R1:2=1000 at 50",
    ]
}

test "a step that can't have happened is reported with its line and time" {
  log = described_log("visit 2024-02-01 WEST\ninstall A1\n{opening}")
  expect mistakes_in(() => _ = read(log))
    == "log:2: A1 is still installed at EAST (2024-02-01T00:00:00Z)"
}

test "only the first round with mistakes is reported, and the replay stops at its first" {
  rounds = [
    "instal S1",
    "station EAST",
    "instrument X model=NONE",
    "calibration 2024-01-01 S9 gain=1",
    "visit 2024-01-01 EAST\nremove S1\nremove S2",
  ]

  first = each(0..rounds.size)
  found = mistakes_in(() => _ = read(described_log(rounds[first..].join("\n"))))
  expect found.lines().size == 1
    and found.starts_with(if first == 4 { "log:2: " } else { "log:1: " })
}

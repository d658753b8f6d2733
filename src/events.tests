import ./helpers { described_log, log, mistakes_in }
import ./lines { LogFile }

pub fn events_of(files: [LogFile]) -> List<Event> {
  all_lines = lines.split(files)
  read(all_lines, catalog.read(all_lines))
}

pub fn mistakes(text: Str) -> Text { mistakes_in(() => _ = events_of(described_log(text))) }

test "events are in order of time, and then as they were written" {
  events = events_of(described_log("""
    visit 2024-01-02 EAST note=Ash
      remove S1 R1
    calibration 2024-01-02 S1 gain=99
    visit 2024-01-01 EAST
      install S1
    """))
  expect events.map(event => event.written_at.line) == [5, 2, 2, 3]
  expect events[1].action == :work("EAST", :remove("S1")) and events[1].note == "Ash"
  expect events[2].action == :work("EAST", :remove("R1"))
  expect events[3].action is :calibrate(Link { serial: "S1", path: "Z" }, _)
}

test "events are ordered by the instant that they mean, and then by the order of their files" {
  first = described_log("visit 2024-01-01T23:00-10:00 EAST\ninstall S1")
  second =
    log("visit 2024-01-02T09:00 EAST\ninstall S2\nvisit 2024-01-02T08:59:59 EAST\ninstall T1")
  expect events_of(first + second).map(event => event.action)
    == ["T1", "S1", "S2"].map(serial => Action.work("EAST", :install(serial)))
  expect events_of(second + first).map(event => event.action)
    == ["T1", "S2", "S1"].map(serial => Action.work("EAST", :install(serial)))
}

test "a calibration needs its time and its path, and a visit its time and its station" {
  expect mistakes("calibration S1 gain=1\nvisit EAST") == """
    log:1: wrong number of words, expected: calibration TIME SERIAL:PATH gain=NUMBER [note=TEXT]
    log:2: wrong number of words, expected: visit TIME STATION [note=TEXT]
    """
}

test "a step belongs to the visit just above it, in the same file" {
  message = "install has to follow a visit, or another of its steps"
  expect mistakes("install S1") == "log:1: {message}"
  expect mistakes("visit 2024-01-01 EAST\nstation NEW\ninstall S1") == "log:3: {message}"

  next_file = log("install S1", "next")
  expect mistakes_in(() => _ = events_of(described_log("visit 2024-01-01 EAST") + next_file))
    == "next:1: {message}"
}

test "if only a visit's own line is commented out, its steps belong to the visit above" {
  [first, second] = events_of(described_log("""
    visit 2025-01-01 EAST
      stop A
    # visit 2025-06-01 WEST
      stop B
    """))
    else panic("there are two steps")
  expect second.time == first.time and second.action == :work("EAST", :stop("B"))
}

test "a faulty visit's steps are only blamed for their own mistakes" {
  expect mistakes("visit 2024-01-01 NORTH\ninstall S1\ninstall S9")
    == "log:1: no station NORTH is described\nlog:3: no instrument S9 is described"
}

test "a step has to suit its instruments" {
  expect mistakes("""
    visit 2024-01-01 EAST
      plug R1:1 A1
      plug A1 S1
      plug T1 A1
      swap S1 A1
      record HHZ A1 rate=100
      record HHZ R1:1 rate=-1
      install
    """)
    == """
      log:2: R1 is a recorder, so no cable can lead from it
      log:3: S1 is a sensor, so no cable can lead into it
      log:4: T1 has to name one of the paths of T1: Z, N, E
      log:5: S1 can only be swapped for another sensor
      log:6: A1 isn't a recorder
      log:7: a rate can't be negative
      log:8: wrong number of words, expected: install SERIAL...
      """
}

test "a placing needs one sensor, and an azimuth or a depth that suits it" {
  usage = "expected: place SERIAL [azimuth=DEGREES] [depth=METERS]"
  expect mistakes("""
    visit 2024-01-01 EAST
      place T1
      place T1 S1 depth=1
      place A1 depth=1
      place R1 depth=1
      place M1 azimuth=0 depth=1
      place T1 azimuth=360
      place T1 azimuth=-1
      place T1 azimuth=north
      place T1 azimuth=1 depth=
      place T1 azimuth=359.999
      place M1 depth=-2
    """)
    == """
      log:2: azimuth= or depth= is needed, {usage}
      log:3: wrong number of words, {usage}
      log:4: A1 isn't a sensor
      log:5: R1 isn't a sensor
      log:6: M1 can't have an azimuth, since its model MIC has no axes
      log:7: an azimuth has to be from 0 to below 360, not 360
      log:8: an azimuth has to be from 0 to below 360, not -1
      log:9: azimuth=north isn't a number
      log:10: depth= isn't a number
      """
}

// These tests run the real main on a simulated machine.
import file_details
import sim
import server/scenarios {
  CommandResult, check_all_or_nothing, check_concurrent, main_host, read_file, run_command,
  write_file,
}

const equipment: [u8] = embed "../example/equipment.txt"
const visits: [u8] = embed "../example/visits.txt"

const example_summary = """
  FLNK BDF 2023-06-02T11:00:00Z to 2023-07-19T10:15:00Z: mismatched units: M-12:1 gives mV but D-102:4 takes V
  FLNK EHZ 2024-09-03T08:45:00Z to 2024-09-17T12:00:00Z: missing link: nothing is plugged into D-102:1
  2 stations, 8 instruments, 12 periods, 2 with no conversion factor

  """

const double_booking = "visit 2023-12-01 FLNK\n  install T-0417\n"

fn with_example(scene: fn()) {
  files = [("equipment", equipment), ("visits", visits), ("faulty", double_booking.bytes)]
  scenarios.run(main, autostart: false, files: files, scene)
}

test "check lists the periods that have no conversion factor" with scenarios {
  with_example(() => {
    expect run_command("check equipment visits") == CommandResult { stdout: example_summary }
    expect run_command("check visits equipment") == CommandResult { stdout: example_summary }
  })
}

test "a mistake in a log exits with 1, and a log that can't be read with 2" with scenarios {
  with_example(() => {
    expect run_command("check equipment visits faulty") == CommandResult {
      exit_code: 1,
      stderr: "faulty:2: T-0417 is still installed at RIM (2023-12-01T00:00:00Z)\n",
    }

    expect run_command("check x")
      == CommandResult { exit_code: 2, stderr: "stationlog: \"x\": no such file or folder\n" }
    expect run_command("check").exit_code == 2
  })
}

test "an empty log has nothing in it" with scenarios {
  with_example(() => {
    write_file("empty", "")
    expect run_command("check empty").stdout
      == "0 stations, 0 instruments, 0 periods, 0 with no conversion factor\n"
  })
}

test "build writes the stations, the factors and the instruments" with scenarios {
  with_example(() => {
    expect run_command("build equipment visits --out o")
      == CommandResult { stdout: example_summary }
    expect read_file("o/factors.csv") is some(factors)
      and factors.contains("\nRIM,HHZ,2024-01-08T14:00:00Z,,100,m/s,480000000,2.08333333333e-9,\n")
    expect read_file("o/stations/FLNK.json") is some(station) and station.contains("North flank")
    expect read_file("o/instruments/P-3.txt") is some(amplifier) and amplifier.contains("Lightning")
  })
}

test "a build leaves nothing of the one before" with scenarios {
  with_example(() => {
    expect run_command("build equipment visits --out o").exit_code == 0
    write_file("small", "station NEW")
    expect run_command("build small --out o").exit_code == 0
    expect read_file("o/stations/NEW.json") is not none
    expect read_file("o/stations/RIM.json") is none and read_file("o/instruments/P-3.txt") is none
  })
}

test "a log with a mistake leaves the last build as it was" with scenarios {
  with_example(() => {
    expect run_command("build equipment --out o").exit_code == 0
    factors = read_file("o/factors.csv")
    expect run_command("build equipment visits faulty --out o").exit_code == 1
    expect read_file("o/factors.csv") == factors
  })
}

test "a log whose lines end in CR alone isn't taken for one comment" with scenarios {
  with_example(() => {
    expect run_command("build equipment visits --out o").exit_code == 0
    factors = read_file("o/factors.csv")
    write_file("mac", concat(["# Visits\n", visits]).replace("\n", "\r"))
    expect run_command("build equipment mac --out o") == CommandResult {
      exit_code: 1,
      stderr: "mac:1: {cut_off}\n"
        + "mac:1: this line has a line break in it: end each line with LF or CR LF\n",
    }

    expect read_file("o/factors.csv") == factors
  })
}

test "a folder that holds someone's own file isn't replaced" with scenarios {
  name = each("notes.txt", "instruments/notes.txt")
  with_example(() => {
    expect run_command("build equipment --out o").exit_code == 0
    write_file("o/{name}", "mine")
    expect run_command("build equipment visits --out o") == CommandResult {
      exit_code: 3,
      stderr: "stationlog: can't write the folder: o holds {name}, which no build wrote\n",
    }

    expect read_file("o/{name}") == "mine"
  })
}

test "a folder that no build wrote isn't replaced, even if its files have a build's names"
    with scenarios {
  with_example(() => {
    write_file("o/factors.csv", "mine")
    expect run_command("build equipment --out o").exit_code == 3
    expect read_file("o/factors.csv") == "mine"
  })
}

test "someone's own file isn't replaced by a new one of the same name" with scenarios {
  with_earlier_build(() => {
    write_file("o/stations/C.json", "mine")
    expect run_command("build new --out o").exit_code == 3
    expect read_file("o/stations/C.json") == "mine"
  })
}

fn has_last_new_file() -> Bool {
  main_host().edit_disk(disk => disk.files.any((name, _) => name.ends_with("C.json")))
}

test "a file that's saved while a build is writing its own isn't lost" with scenarios {
  operation = each(1..=200)
  with_earlier_build(() => {
    (_, was_writing) = sim.pause_at_file_operation(
      operation,
      1m,
      () => run_command("build new --out o"),
      _ => {
        write_file("o/notes.txt", "mine")
        not has_last_new_file()
      },
    )

    if operation == 200 { expect was_writing is none }  // So no operation was left out.
    if was_writing == true { expect read_file("o/notes.txt") == "mine" }
  })
}

test "a folder that's made private while a build is writing stays private" with scenarios {
  operation = each(1..=200)
  with_earlier_build(() => {
    (_, was_writing) = sim.pause_at_file_operation(
      operation,
      1m,
      () => run_command("build new --out o"),
      _ => {
        file_details.chmod("o", 0o700)
        not has_last_new_file()
      },
    )

    if operation == 200 { expect was_writing is none }  // So no operation was left out.
    if was_writing == true {
      expect file_details.metadata("o", follow: false)?.mode == 0o700
    }
  })
}

test "an input isn't replaced" with scenarios {
  with_example(() => {
    expect run_command("build equipment --out {each("equipment", ".")}").exit_code == 3
    expect read_file("equipment") == equipment.utf8()
  })
}

fn with_earlier_build(scene: fn()) {
  files = [("old", "station A\nstation B".bytes), ("new", "station B name=New\nstation C".bytes)]
  scenarios.run(main, autostart: false, files: files, () => {
    expect run_command("build old --out o").exit_code == 0
    scene()
  })
}

test "whatever fails, the folder is the old one or the new one" with scenarios {
  with_earlier_build(() => check_all_or_nothing("build new --out o"))
}

test "two builds at once act as if one ran after the other" with scenarios {
  with_earlier_build(() => check_concurrent("build new --out o", "build old --out o", busy: [
    "busy",
  ]))
}

test "a damaged log is read or refused, without a panic" (position: u16, new_byte: u8?) {
  var contents = concat([equipment, visits])
  index = Int(position) % contents.size
  if new_byte is some(byte) { contents[index] = byte } else { contents.truncate(index) }
  found = history.read([LogFile { name: "log", contents }]) catch mistakes {
    expect mistakes.list.size > 0
    return
  }

  expect reports.summary(found).size > 0
}

const export_files = embed "../test/export/"

fn with_export_files(scene: fn()) {
  scenarios.run(main, autostart: false, files: export_files, scene)
}

fn run_on_visits(command: Str, text: Str) -> CommandResult {
  write_file("visits.txt", "{text}\n")
  run_command("{command} equipment.txt visits.txt")
}

fn recording_at(station: Str, channel: Str) -> Text {
  "visit 2023-01-01 {station}\ninstall T-1 D-1\nplug T-1:Z D-1:1\nrecord {channel} D-1:1 rate=100"
}

test "stationxml prints the document" with scenarios {
  name = each("turned", "faulty", "unrecorded")
  with_export_files(() => {
    stdout = read_file("{name}.xml") else panic("each log has its document")
    expect run_command("stationxml equipment.txt {name}.txt --network VO")
      == CommandResult { stdout }
  })
}

test "check counts the periods that placings begin, and refuses one at another station"
    with scenarios {
  with_export_files(() => {
    expect run_command("check equipment.txt placings.txt") == CommandResult {
      stdout: "3 stations, 6 instruments, 14 periods, 0 with no conversion factor\n",
    }

    elsewhere = "visit 2023-01-01 RIM\ninstall T-1\nvisit 2023-02-01 FLNK\nplace T-1 azimuth=10"
    for command in ["check", "stationxml --network VO"] {
      expect run_on_visits(command, elsewhere) == CommandResult {
        exit_code: 1,
        stderr: "visits.txt:4: T-1 isn't installed at this station (2023-02-01T00:00:00Z)\n",
      }
    }
  })
}

test "only the export refuses a station with no coordinates, or a channel with two dots"
    with scenarios {
  (station, channel, problems) = each(
    ("CAMP", "HHZ", ["latitude", "longitude", "elevation"].map(it => "station CAMP has no {it}")),
    ("RIM", "VO.00.HHZ", ["channel VO.00.HHZ at RIM isn't named CODE or LOCATION.CODE"]),
  )
  with_export_files(() => {
    log = recording_at(station, channel)
    stderr = problems.map(problem => "stationlog: can't export: {problem}\n").join("")
    expect run_on_visits("stationxml --network VO", log) == CommandResult { exit_code: 1, stderr }
    expect run_on_visits(each("check", "build --out o"), log).exit_code == 0
  })
}

test "a network's code is one to eight capital letters or digits" with scenarios {
  with_export_files(() => {
    log = recording_at("RIM", "HHZ")
    for code in ["7", "ABCXYZ09"] {
      expect run_on_visits("stationxml --network {code}", log).stdout
        .contains("<Network code=\"{code}\">")
    }

    for option in [
      "",
      "--network=",
      "--network vo",
      "--network ABCXYZ091",
      "--network V-O",
      "--network Ö",
    ] {
      expect run_on_visits("stationxml {option}", log)
        is CommandResult { exit_code: 2, stdout: "", .. }
    }

    expect run_command("stationxml missing --network VO")
      == CommandResult { exit_code: 2, stderr: "stationlog: \"missing\": no such file or folder\n" }
  })
}

const location_files = embed "../test/location/"

fn with_location_files(scene: fn()) {
  scenarios.run(main, autostart: false, files: location_files, scene)
}

test "--location is given to the channels that have none, and to no others" with scenarios {
  (name, location) = each(("swapped", "00"), ("mixed", "00"), ("single", "SURFACE1"))
  with_location_files(() => {
    stdout = read_file("{name}.xml") else panic("each log has its document")
    command = "stationxml equipment.txt {name}.txt --network VO"
    expect run_command("{command} --location {location}") == CommandResult { stdout }
    expect run_command(command)
      == CommandResult { stdout: stdout.replace("locationCode=\"{location}\"", `locationCode=""`) }
  })
}

test "a location is one to eight capital letters or digits, and is kept as written" with scenarios {
  with_location_files(() => {
    command = "stationxml equipment.txt single.txt --network VO"
    for location in ["0", "00", "ABCXYZ09"] {
      expect run_command("{command} --location {location}").stdout
        .contains("locationCode=\"{location}\"")
    }

    for value in [" a0", " ''", "=", " ABCXYZ091", "=--", " 0.0", " '0 '", " Ö"] {
      refused = run_command("{command} --location{value}")
      expect refused is CommandResult { exit_code: 2, stdout: "", .. }
      expect refused.stderr.contains("--location")
      expect refused.stderr.contains("has to be one to eight capital letters or digits")
    }
  })
}

test "only stationxml takes --location, and its help describes it" with scenarios {
  with_location_files(() => {
    expect run_command("stationxml --help").stdout.contains("--location LOCATION")
    for command in ["check", "build --out o"] {
      expect run_command("{command} equipment.txt single.txt --location 00")
        is CommandResult { exit_code: 2, stdout: "", .. }
    }
  })
}

test "what the export refuses, it refuses with --location too" with scenarios {
  (station, channel) = each(("RIM", "HHZ."), ("RIM", ".HHZ"), ("RIM", "VO.00.HHZ"), ("CAMP", "HHZ"))
  with_export_files(() => {
    log = recording_at(station, channel)
    refused = run_on_visits("stationxml --network VO --location 00", log)
    expect refused is CommandResult { exit_code: 1, stdout: "", .. }
    expect refused.stderr.contains(if station == "CAMP" { station } else { channel })
    expect refused == run_on_visits("stationxml --network VO", log)
  })
}

test "--location can't make one channel of two that are recorded at once" with scenarios {
  with_location_files(() => {
    log = "{recording_at("RIM", "HHZ")}\nvisit 2023-02-01 RIM\nrecord 00.HHZ D-1:2 rate=100"
    problem = "channels HHZ and 00.HHZ at RIM would both be 00.HHZ at 2023-02-01T00:00:00Z"
    expect run_on_visits("stationxml --network VO --location 00", log)
      == CommandResult { exit_code: 1, stderr: "stationlog: can't export: {problem}\n" }

    for option in ["", "--location 0", "--location 10"] {
      expect run_on_visits("stationxml --network VO {option}", log).exit_code == 0
    }
  })
}

test "two names for one channel are exported if they take turns, or are at two stations"
    with scenarios {
  later = each(
    "visit 2023-02-01 RIM\nstop HHZ\nrecord 00.HHZ D-1:1 rate=100",
    """
      visit 2023-02-01 FLNK
        install D-2
        record 00.HHZ D-2:1 rate=100
      """,
  )
  with_location_files(() => {
    log = "{recording_at("RIM", "HHZ")}\n{later}"
    plain = run_on_visits("stationxml --network VO", log).stdout
    stdout = plain.replace(`locationCode=""`, `locationCode="00"`)
    expect stdout.count(`<Channel code="HHZ" locationCode="00"`) == 2
    expect run_on_visits("stationxml --network VO --location 00", log) == CommandResult { stdout }
  })
}

const cut_off = "warning: this line has no line end, so the file may be cut off"

test "a log that's cut off inside a number gets a warning, and the same answer" with scenarios {
  with_example(() => {
    write_file("cut", "# Bench tests\ncalibration 2025-01-01 T-0533:Z gain=119")
    built = run_command("build equipment visits cut --out o")
    expect built.exit_code == 0 and built.stderr == "cut:2: {cut_off}\n"
    expect read_file("o/factors.csv") is some(factors) and factors.contains(",47600000,")
  })
}

test "wherever a log is cut inside a line, every command warns, and otherwise does the same"
    with scenarios {
  whole = "\u{feff}# Bench\r\n\ncalibration 2025-01-01 T-1:Z gain=1196.5 \n".bytes
  command = each("check", "build --out o", "stationxml --network VO")
  with_export_files(() => {
    for size in 0..=whole.size {
      kept = whole[..size]
      write_file("cut", concat([kept, "\n"]))
      ended = run_command("{command} equipment.txt cut turned.txt")
      expect not ended.stderr.contains("warning")

      write_file("cut", kept)
      line = kept.count(byte => byte == '\n') + 1
      warning = if size == 0 or kept.ends_with("\n") { "" } else { "cut:{line}: {cut_off}\n" }
      expect run_command("{command} equipment.txt cut turned.txt")
        == CommandResult { ..ended, stderr: warning + ended.stderr }
    }
  })
}

test "each file that may be cut off gets its own warning" with scenarios {
  with_example(() => {
    write_file("a", "station A")
    write_file("b", "\n\n# The end")
    expect run_command("check a b").stderr == "a:1: {cut_off}\nb:3: {cut_off}\n"
  })
}

test "every command refuses a date out of order, a pasted space and placings that disagree"
    with scenarios {
  command = each("check", "build --out o", "stationxml --network VO")
  (log, place, named) = each(
    ("visit 2025-01-01T10:00 RIM\nplace T-0533 depth=1\nvisit 2025-01-01 RIM", "b:3", "b:1"),
    ("calibration 2025-01-01T10:00 L-88 gain=1\ncalibration 2025-01-01 L-88 gain=2", "b:2", "b:1"),
    ("sensor Q input=m/s\u{a0}frequency=5 output=V gain=1", "b:1", "U+00A0"),
    ("visit 2025-01-01 RIM\nplace T-0533 depth=2", "b:2", "a:2"),
  )
  with_example(() => {
    write_file("a", "visit 2025-01-01 RIM\nplace T-0533 depth=1\n")
    write_file("b", "{log}\n")
    refused = run_command("{command} equipment visits a b")
    expect refused is CommandResult { exit_code: 1, stdout: "", .. }
    expect refused.stderr.starts_with("{place}: ") and refused.stderr.contains(named)
    expect read_file("o/factors.csv") is none
  })
}

test "placings that agree are exported alike in either order of their files" with scenarios {
  with_location_files(() => {
    write_file("first", "{recording_at("RIM", "HHN").replace("T-1:Z", "T-1:N")}\n")
    visit = "visit 2025-01-01 RIM\nplace T-1"
    write_file("a", "{visit} depth=2\n")
    write_file("b", "{visit} azimuth=40 depth=2.0\n{visit} azimuth=12\n")
    command = "stationxml --network VO equipment.txt first"
    exported = run_command("{command} a b")
    expect exported.stdout.contains("<Depth>2</Depth>\n        <Azimuth>12</Azimuth>")
    expect run_command("{command} b a") == CommandResult { stdout: exported.stdout }
  })
}

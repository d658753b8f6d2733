// These tests run `stationxml` on a simulated machine.
import server/scenarios { CommandResult, read_file, run_command, write_file }
import ./main { recording_at, run_on_visits, with_export_files }

test "stationxml prints the document" with scenarios {
  name = each("turned", "faulty", "unrecorded", "equator")
  with_export_files(() => {
    stdout = read_file("{name}.xml") else panic("each log has its document")
    expect run_command("stationxml equipment.txt {name}.txt --network VO")
      == CommandResult { stdout }
  })
}

test "placings that agree are exported alike in either order of their files" with scenarios {
  with_export_files(() => {
    write_file("first", "{recording_at("RIM", "HHN").replace("T-1:Z", "T-1:N")}\n")
    visit = "visit 2025-01-01 RIM\nplace T-1"
    write_file("a", "{visit} depth=2\n")
    write_file("b", "{visit} azimuth=40 depth=2.0\n{visit} azimuth=12\n")
    command = "stationxml --network VO equipment.txt first"
    exported = run_command("{command} a b")
    expect exported.stdout.contains("<Depth>2</Depth>\n        <Azimuth>12</Azimuth>")
    expect run_command("{command} b a") == CommandResult { stdout: exported.stdout }
  })
}

test "only the export refuses a station with no coordinates, or a channel with two dots"
    with scenarios {
  (station, channel, problems) = each(
    ("CAMP", "HHZ", ["latitude", "longitude", "elevation"].map(it => "station CAMP has no {it}")),
    ("RIM", "VO.00.HHZ", ["channel VO.00.HHZ at RIM isn't named CODE or LOCATION.CODE"]),
  )
  with_export_files(() => {
    log = recording_at(station, channel)
    stderr = problems.map(problem => "stationlog: can't export: {problem}\n").join("")
    expect run_on_visits("stationxml --network VO", log) == CommandResult { exit_code: 1, stderr }
    expect run_on_visits(each("check", "build --out o"), log).exit_code == 0
  })
}

test "a network's code is one to eight capital letters or digits" with scenarios {
  with_export_files(() => {
    log = recording_at("RIM", "HHZ")
    for code in ["7", "ABCXYZ09"] {
      expect run_on_visits("stationxml --network {code}", log).stdout
        .contains("<Network code=\"{code}\">")
    }

    for option in [
      "",
      "--network=",
      "--network vo",
      "--network ABCXYZ091",
      "--network V-O",
      "--network Ö",
    ] {
      expect run_on_visits("stationxml {option}", log)
        is CommandResult { exit_code: 2, stdout: "", .. }
    }

    expect run_command("stationxml missing --network VO")
      == CommandResult { exit_code: 2, stderr: "stationlog: \"missing\": no such file or folder\n" }
  })
}

test "a location is one to eight capital letters or digits, and is kept as written" with scenarios {
  with_export_files(() => {
    command = "stationxml equipment.txt single.txt --network VO"
    for location in ["0", "00", "ABCXYZ09"] {
      expect run_command("{command} --location {location}").stdout
        .contains("locationCode=\"{location}\"")
    }

    for value in [" a0", " ''", "=", " ABCXYZ091", "=--", " 0.0", " '0 '", " Ö"] {
      refused = run_command("{command} --location{value}")
      expect refused is CommandResult { exit_code: 2, stdout: "", .. }
      expect refused.stderr.contains("--location")
      expect refused.stderr.contains("has to be one to eight capital letters or digits")
    }
  })
}

test "only stationxml takes --location, and its help describes it" with scenarios {
  with_export_files(() => {
    expect run_command("stationxml --help").stdout.contains("--location LOCATION")
    for command in ["check", "build --out o"] {
      expect run_command("{command} equipment.txt single.txt --location 00")
        is CommandResult { exit_code: 2, stdout: "", .. }
    }
  })
}

test "--location is given to the channels that have none, and to no others" with scenarios {
  (name, location) = each(("swapped", "00"), ("mixed", "00"), ("single", "SURFACE1"))
  with_export_files(() => {
    stdout = read_file("{name}.xml") else panic("each log has its document")
    command = "stationxml equipment.txt {name}.txt --network VO"
    expect run_command("{command} --location {location}") == CommandResult { stdout }
    expect run_command(command)
      == CommandResult { stdout: stdout.replace("locationCode=\"{location}\"", `locationCode=""`) }
  })
}

test "what the export refuses, it refuses with --location too" with scenarios {
  (station, channel) = each(("RIM", "HHZ."), ("RIM", ".HHZ"), ("RIM", "VO.00.HHZ"), ("CAMP", "HHZ"))
  with_export_files(() => {
    log = recording_at(station, channel)
    refused = run_on_visits("stationxml --network VO --location 00", log)
    expect refused is CommandResult { exit_code: 1, stdout: "", .. }
    expect refused.stderr.contains(if station == "CAMP" { station } else { channel })
    expect refused == run_on_visits("stationxml --network VO", log)
  })
}

test "--location can't make one channel of two that are recorded at once" with scenarios {
  with_export_files(() => {
    log = "{recording_at("RIM", "HHZ")}\nvisit 2023-02-01 RIM\nrecord 00.HHZ D-1:2 rate=100"
    problem = "channels HHZ and 00.HHZ at RIM would both be 00.HHZ at 2023-02-01T00:00:00Z"
    expect run_on_visits("stationxml --network VO --location 00", log)
      == CommandResult { exit_code: 1, stderr: "stationlog: can't export: {problem}\n" }

    for option in ["", "--location 0", "--location 10"] {
      expect run_on_visits("stationxml --network VO {option}", log).exit_code == 0
    }
  })
}

test "two names for one channel are exported if they take turns, or are at two stations"
    with scenarios {
  later = each(
    "visit 2023-02-01 RIM\nstop HHZ\nrecord 00.HHZ D-1:1 rate=100",
    """
      visit 2023-02-01 FLNK
        install D-2
        record 00.HHZ D-2:1 rate=100
      """,
  )
  with_export_files(() => {
    log = "{recording_at("RIM", "HHZ")}\n{later}"
    plain = run_on_visits("stationxml --network VO", log).stdout
    stdout = plain.replace(`locationCode=""`, `locationCode="00"`)
    expect stdout.count(`<Channel code="HHZ" locationCode="00"`) == 2
    expect run_on_visits("stationxml --network VO --location 00", log) == CommandResult { stdout }
  })
}

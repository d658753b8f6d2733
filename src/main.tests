// These tests run the real main on a simulated machine, to see how each command reads a log and
// what it reports. output.tests has those of the folder, and stationxml.tests those of the export.
import server/scenarios { CommandResult, read_file, run_command, write_file }

pub const equipment: [u8] = embed "../example/equipment.txt"
const visits: [u8] = embed "../example/visits.txt"

pub const example_summary = """
  FLNK BDF 2023-06-02T11:00:00Z to 2023-07-19T10:15:00Z: mismatched units: M-12:1 gives mV but D-102:4 takes V
  FLNK EHZ 2024-09-03T08:45:00Z to 2024-09-17T12:00:00Z: missing link: nothing is plugged into D-102:1
  2 stations, 8 instruments, 12 periods, 2 with no conversion factor

  """

const double_booking = "visit 2023-12-01 FLNK\n  install T-0417\n"

const cut_off = "warning: this line has no line end, so the file may be cut off"

const export_files = embed "../test/export/"

pub fn with_files(files: [(Str, [u8])], scene: fn()) {
  scenarios.run(main, autostart: false, files: files, scene)
}

pub fn with_example(scene: fn()) {
  files = [("equipment", equipment), ("visits", visits), ("faulty", double_booking.bytes)]
  with_files(files, scene)
}

pub fn with_export_files(scene: fn()) { with_files(export_files, scene) }

pub fn run_on_visits(command: Str, text: Str) -> CommandResult {
  write_file("visits.txt", "{text}\n")
  run_command("{command} equipment.txt visits.txt")
}

pub fn recording_at(station: Str, channel: Str) -> Text {
  "visit 2023-01-01 {station}\ninstall T-1 D-1\nplug T-1:Z D-1:1\nrecord {channel} D-1:1 rate=100"
}

test "check lists the periods that have no conversion factor" with scenarios {
  with_example(() => {
    expect run_command("check equipment visits") == CommandResult { stdout: example_summary }
    expect run_command("check visits equipment") == CommandResult { stdout: example_summary }
  })
}

test "check counts the periods that placings begin, and refuses one at another station"
    with scenarios {
  with_export_files(() => {
    expect run_command("check equipment.txt placings.txt") == CommandResult {
      stdout: "3 stations, 7 instruments, 14 periods, 0 with no conversion factor\n",
    }

    elsewhere = "visit 2023-01-01 RIM\ninstall T-1\nvisit 2023-02-01 FLNK\nplace T-1 azimuth=10"
    for command in ["check", "stationxml --network VO"] {
      expect run_on_visits(command, elsewhere) == CommandResult {
        exit_code: 1,
        stderr: "visits.txt:4: T-1 isn't installed at this station (2023-02-01T00:00:00Z)\n",
      }
    }
  })
}

test "an empty log has nothing in it" with scenarios {
  with_example(() => {
    write_file("empty", "")
    expect run_command("check empty").stdout
      == "0 stations, 0 instruments, 0 periods, 0 with no conversion factor\n"
  })
}

test "a mistake in a log exits with 1, and a log that can't be read with 2" with scenarios {
  with_example(() => {
    expect run_command("check equipment visits faulty") == CommandResult {
      exit_code: 1,
      stderr: "faulty:2: T-0417 is still installed at RIM (2023-12-01T00:00:00Z)\n",
    }

    expect run_command("check x")
      == CommandResult { exit_code: 2, stderr: "stationlog: \"x\": no such file or folder\n" }
    expect run_command("check").exit_code == 2
  })
}

test "every command refuses a date out of order, a pasted space and placings that disagree"
    with scenarios {
  command = each("check", "build --out o", "stationxml --network VO")
  (log, written_at, named) = each(
    ("visit 2025-01-01T10:00 RIM\nplace T-0533 depth=1\nvisit 2025-01-01 RIM", "b:3", "b:1"),
    ("calibration 2025-01-01T10:00 L-88 gain=1\ncalibration 2025-01-01 L-88 gain=2", "b:2", "b:1"),
    ("sensor Q input=m/s\u{a0}frequency=5 output=V gain=1", "b:1", "U+00A0"),
    ("visit 2025-01-01 RIM\nplace T-0533 depth=2", "b:2", "a:2"),
  )
  with_example(() => {
    write_file("a", "visit 2025-01-01 RIM\nplace T-0533 depth=1\n")
    write_file("b", "{log}\n")
    refused = run_command("{command} equipment visits a b")
    expect refused is CommandResult { exit_code: 1, stdout: "", .. }
    expect refused.stderr.starts_with("{written_at}: ") and refused.stderr.contains(named)
    expect read_file("o/factors.csv") is none
  })
}

test "a log whose lines end in CR alone isn't taken for one comment" with scenarios {
  with_example(() => {
    expect run_command("build equipment visits --out o").exit_code == 0
    factors = read_file("o/factors.csv")
    write_file("mac", concat(["# Visits\n", visits]).replace("\n", "\r"))
    expect run_command("build equipment mac --out o") == CommandResult {
      exit_code: 1,
      stderr: "mac:1: {cut_off}\n"
        + "mac:1: this line has a line break in it: end each line with LF or CR LF\n",
    }

    expect read_file("o/factors.csv") == factors
  })
}

test "a log that's cut off inside a number gets a warning, and the same answer" with scenarios {
  with_example(() => {
    write_file("cut", "# Bench tests\ncalibration 2025-01-01 T-0533:Z gain=119")
    built = run_command("build equipment visits cut --out o")
    expect built.exit_code == 0 and built.stderr == "cut:2: {cut_off}\n"
    expect read_file("o/factors.csv") is some(factors) and factors.contains(",47600000,")
  })
}

test "wherever a log is cut inside a line, every command warns, and otherwise does the same"
    with scenarios {
  whole = "\u{feff}# Bench\r\n\ncalibration 2025-01-01 T-1:Z gain=1196.5 \n".bytes
  command = each("check", "build --out o", "stationxml --network VO")
  with_export_files(() => {
    for size in 0..=whole.size {
      kept = whole[..size]
      write_file("cut", concat([kept, "\n"]))
      ended = run_command("{command} equipment.txt cut turned.txt")
      expect not ended.stderr.contains("warning")

      write_file("cut", kept)
      line = kept.count(byte => byte == '\n') + 1
      warning = if size == 0 or kept.ends_with("\n") { "" } else { "cut:{line}: {cut_off}\n" }
      expect run_command("{command} equipment.txt cut turned.txt")
        == CommandResult { ..ended, stderr: warning + ended.stderr }
    }
  })
}

test "each file that may be cut off gets its own warning" with scenarios {
  with_example(() => {
    write_file("a", "station A")
    write_file("b", "\n\n# The end")
    expect run_command("check a b").stderr == "a:1: {cut_off}\nb:3: {cut_off}\n"
  })
}

test "a damaged log is read or refused, without a panic" (position: u16, new_byte: u8?) {
  var contents = concat([equipment, visits])
  index = Int(position) % contents.size
  if new_byte is some(byte) { contents[index] = byte } else { contents.truncate(index) }
  found = history.read([LogFile { name: "log", contents }]) catch mistakes {
    expect mistakes.list.size > 0
    return
  }

  expect reports.summary(found).size > 0
}

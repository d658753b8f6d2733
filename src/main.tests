// These tests run the real main on a simulated machine.
import server/scenarios { CommandResult, run_command, write_file }

const equipment: [u8] = embed "../example/equipment.txt"
const visits: [u8] = embed "../example/visits.txt"

const example_summary = """
  FLNK BDF 2023-06-02T11:00:00Z to 2023-07-19T10:15:00Z: mismatched units: M-12:1 gives mV but D-102:4 takes V
  FLNK EHZ 2024-09-03T08:45:00Z to 2024-09-17T12:00:00Z: missing link: nothing is plugged into D-102:1
  2 stations, 8 instruments, 12 periods, 2 with no conversion factor

  """

const double_booking = "visit 2023-12-01 FLNK\n  install T-0417\n"

fn with_example(scene: fn()) {
  files = [("equipment", equipment), ("visits", visits), ("faulty", double_booking.bytes)]
  scenarios.run(main, autostart: false, files: files, scene)
}

test "check lists the periods that have no conversion factor" with scenarios {
  with_example(() => {
    expect run_command("check equipment visits") == CommandResult { stdout: example_summary }
    expect run_command("check visits equipment") == CommandResult { stdout: example_summary }
  })
}

test "a mistake in a log exits with 1, and a log that can't be read with 2" with scenarios {
  with_example(() => {
    expect run_command("check equipment visits faulty") == CommandResult {
      exit_code: 1,
      stderr: "faulty:2: T-0417 is still installed at RIM (2023-12-01T00:00:00Z)\n",
    }

    expect run_command("check x")
      == CommandResult { exit_code: 2, stderr: "stationlog: \"x\": no such file or folder\n" }
    expect run_command("check").exit_code == 2
  })
}

test "an empty log has nothing in it" with scenarios {
  with_example(() => {
    write_file("empty", "")
    expect run_command("check empty").stdout
      == "0 stations, 0 instruments, 0 periods, 0 with no conversion factor\n"
  })
}

test "a damaged log is read or refused, without a panic" (position: u16, new_byte: u8?) {
  var contents = concat([equipment, visits])
  index = Int(position) % contents.size
  if new_byte is some(byte) { contents[index] = byte } else { contents.truncate(index) }
  found = history.read([LogFile { name: "log", contents }]) catch mistakes {
    expect mistakes.list.size > 0
    return
  }

  expect reports.summary(found).size > 0
}

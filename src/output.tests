// These tests run `build` on a simulated machine, to see what becomes of its folder. Access lists
// need a real disk, so test/permissions.py has those.
import sim
import server/scenarios {
  CommandResult, check_all_or_nothing, check_concurrent, main_host, read_file, run_command,
  write_file,
}
import ./main {
  equipment, example_summary, run_on_visits, with_example, with_export_files, with_files,
}

fn with_earlier_build(scene: fn()) {
  files = [("old", "station A\nstation B".bytes), ("new", "station B name=New\nstation C".bytes)]
  with_files(files, () => {
    expect run_command("build old --out o").exit_code == 0
    scene()
  })
}

test "build writes the stations, the factors and the instruments" with scenarios {
  with_example(() => {
    expect run_command("build equipment visits --out o")
      == CommandResult { stdout: example_summary }
    expect read_file("o/factors.csv") is some(factors)
      and factors.contains("\nRIM,HHZ,2024-01-08T14:00:00Z,,100,m/s,480000000,2.08333333333e-9,\n")
    expect read_file("o/stations/FLNK.json") is some(station) and station.contains("North flank")
    expect read_file("o/instruments/P-3.txt") is some(amplifier) and amplifier.contains("Lightning")
  })
}

fn files_in(folder: Path) -> List<Text> {
  io.walk(folder, _ => true).filter(it => it.stat.kind == :file).map(it => it.name).sorted()
}

test "the folder has the table, the build's list, and a file for each station and instrument"
    with scenarios {
  with_export_files(() => {
    built = run_on_visits(
      "build --out o",
      """
        visit 2023-03-14T09:30 RIM
          install T-1 D-1
          plug T-1:Z D-1:1
          record HHZ D-1:1 rate=100
        visit 2023-06-02 RIM
          install M-1
          plug M-1 D-1:4
          record BDF D-1:4 rate=50
        visit 2024-09-03T16:45+08:00 RIM note="Lightning"
          remove T-1
          stop BDF
        """,
    )
    stdout = """
      RIM BDF 2023-06-02T00:00:00Z to 2024-09-03T08:45:00Z: mismatched units: M-1:1 gives mV but D-1:4 takes V
      RIM HHZ since 2024-09-03T08:45:00Z: missing link: nothing is plugged into D-1:1
      3 stations, 7 instruments, 3 periods, 2 with no conversion factor

      """
    expect built == CommandResult { stdout }

    always_there: List<Text> = [".stationlog-files", "factors.csv"]
    expect files_in("o")
      == always_there
        + ["D-1", "D-2", "M-1", "P-3", "P-9", "T-1", "T-2"].map(it => "instruments/{it}.txt")
        + ["CAMP", "FLNK", "RIM"].map(it => "stations/{it}.json")

    write_file("camp.txt", "station CAMP\n")
    expect run_command("build camp.txt --out o") == CommandResult {
      stdout: "1 station, 0 instruments, 0 periods, 0 with no conversion factor\n",
    }

    expect files_in("o") == always_there + ["stations/CAMP.json"]
  })
}

test "a build leaves nothing of the one before" with scenarios {
  with_example(() => {
    expect run_command("build equipment visits --out o").exit_code == 0
    write_file("small", "station NEW")
    expect run_command("build small --out o").exit_code == 0
    expect read_file("o/stations/NEW.json") is not none
    expect read_file("o/stations/RIM.json") is none and read_file("o/instruments/P-3.txt") is none
  })
}

test "a log with a mistake leaves the last build as it was" with scenarios {
  with_example(() => {
    expect run_command("build equipment --out o").exit_code == 0
    factors = read_file("o/factors.csv")
    expect run_command("build equipment visits faulty --out o").exit_code == 1
    expect read_file("o/factors.csv") == factors
  })
}

test "a folder that holds someone's own file isn't replaced" with scenarios {
  name = each("notes.txt", "instruments/notes.txt")
  with_example(() => {
    expect run_command("build equipment --out o").exit_code == 0
    write_file("o/{name}", "mine")
    expect run_command("build equipment visits --out o") == CommandResult {
      exit_code: 3,
      stderr: "stationlog: can't write the folder: o holds {name}, which no build wrote\n",
    }

    expect read_file("o/{name}") == "mine"
  })
}

test "a folder that no build wrote isn't replaced, even if its files have a build's names"
    with scenarios {
  name = each("factors.csv", "notes.txt")
  with_example(() => {
    write_file("o/{name}", "mine")
    refused = run_command("build equipment --out o")
    expect refused is CommandResult { exit_code: 3, stdout: "", .. }
    expect refused.stderr.contains(name)
    expect read_file("o/{name}") == "mine"
  })
}

test "someone's own file isn't replaced by a new one of the same name" with scenarios {
  with_earlier_build(() => {
    write_file("o/stations/C.json", "mine")
    expect run_command("build new --out o").exit_code == 3
    expect read_file("o/stations/C.json") == "mine"
  })
}

test "an input isn't replaced" with scenarios {
  with_example(() => {
    expect run_command("build equipment --out {each("equipment", ".")}").exit_code == 3
    expect read_file("equipment") == equipment.utf8()
  })
}

fn has_last_new_file() -> Bool {
  main_host().edit_disk(disk => disk.files.any((name, _) => name.ends_with("C.json")))
}

// Pauses a build at each of its file operations in turn, and makes a change there. If the build was
// still writing its files then, the change has to be kept.
fn check_change_during_build(change: concurrent fn(), is_kept: fn() -> Bool) {
  operation = each(1..=200)
  with_earlier_build(() => {
    (_, was_writing) = sim.pause_at_file_operation(
      operation,
      1m,
      () => run_command("build new --out o"),
      _ => {
        change()
        not has_last_new_file()
      },
    )

    if operation == 200 { expect was_writing is none }  // So no operation was left out.
    if was_writing == true { expect is_kept() }
  })
}

test "a file that's saved while a build is writing its own isn't lost" with scenarios {
  check_change_during_build(
    () => write_file("o/notes.txt", "mine"),
    () => read_file("o/notes.txt") == "mine",
  )
}

test "a folder that's made private while a build is writing stays private" with scenarios {
  check_change_during_build(
    () => file_details.chmod("o", 0o700),
    () => file_details.metadata("o", follow: false)?.mode == 0o700,
  )
}

test "whatever fails, the folder is the old one or the new one" with scenarios {
  with_earlier_build(() => check_all_or_nothing("build new --out o"))
}

test "two builds at once act as if one ran after the other" with scenarios {
  with_earlier_build(() => check_concurrent("build new --out o", "build old --out o", busy: [
    "busy",
  ]))
}

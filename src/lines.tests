import ./helpers { log, mistakes_in }
import ./times { time_text }

fn any_line() -> Line { split(log("stop HHZ"))[0] }

test "a line has a keyword, operands and settings" {
  text = "\u{feff}# A comment\r\n\r\n  visit 2024-03-09 note=\"Pu'u #2 = ash\" SUMT # Another\r\n"
  expect split(log(text)) == [
    Line {
      written_at: FileLine { file: "log", line: 3 },
      keyword: :visit,
      operands: ["2024-03-09", "SUMT"],
      settings: Map.of_pairs([("note", "Pu'u #2 = ash")]),
    },
  ]
}

test "every line that can't be split is reported" {
  text = """
    instal S1
    visit note="open
    record HHZ R1 rate=1 rate=2
    record HHZ R1 ate=1
    """
  expect mistakes_in(() => _ = split(log(text))) == """
    log:1: a line can't begin with instal
    log:2: a quote isn't closed, or the closing one follows a backslash
    log:3: rate= is given twice
    log:4: unexpected ate=, expected: record CHANNEL SERIAL:PATH rate=NUMBER
    """
}

test "a line has to be UTF-8" {
  file = LogFile { name: "log", contents: ['\n', 0xff] }
  expect mistakes_in(() => _ = split([file])) == "log:2: this line isn't UTF-8"
}

test "a time is in UTC unless it has an offset" {
  for (written, meant) in [
    ("2024-02-29", "2024-02-29T00:00:00Z"),
    ("2024-02-29T14:30", "2024-02-29T14:30:00Z"),
    ("2024-02-29T14:30:05Z", "2024-02-29T14:30:05Z"),
    ("2024-02-29T14:30-10:00", "2024-03-01T00:30:00Z"),
    ("2016-12-31T23:59:60", "2017-01-01T00:00:00Z"),
    ("9999-12-31T23:59:59", "9999-12-31T23:59:59Z"),
  ] {
    expect time_text(any_line().time(written)) == meant
  }
}

test "a time that doesn't exist, or is finer than a second, is refused" {
  word = each("2023-02-29", "2024-03-09T25:00", "2024-03-09T", "2024-03-09T10:00:00.5", "9/3/24")
  expect any_line().time(word) fails Mistake { .. }
}

test "a name can't lead out of a folder, or hide a file" {
  expect any_line().name("00.HH_Z-1") == "00.HH_Z-1"
  expect any_line().name(each("", "..", ".a", "-a", "a/b", "a:b", "a b", "é")) fails Mistake { .. }
}

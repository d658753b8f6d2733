import ./helpers { described_log }

fn sample() -> History {
  history.read(described_log("""
    station RIM name="The \\"rim\\"" latitude=-8.25
    visit 2024-01-01 RIM
      install S1 R1
      record LHZ R1:2 rate=0.1
      plug S1 R1:1
      record EHZ R1:1 rate=100
    calibration 2024-01-01 S1 gain=-0.3
    visit 2024-02-01T10:30 RIM
      stop EHZ
    """))
}

test "a station's file has its channels in order, and each period's stages" {
  found = sample()
  written = station_json(found.catalog.stations["RIM"], found.timelines_by_station["RIM"])
  expected = [
    `{"station":"RIM","name":"The \"rim\"","latitude":-8.25,"channels":[`,
    `{"channel":"EHZ","periods":[{"start":"2024-01-01T00:00:00Z","end":"2024-02-01T10:30:00Z",`,
    `"sample_rate":100,"unit":"m/s","sensitivity":-300,"conversion_factor":-0.00333333333333,`,
    `"stages":[{"kind":"sensor","model":"ONE","serial":"S1","path":"Z",`,
    `"input_unit":"m/s","output_unit":"V","gain":-0.3},`,
    `{"kind":"recorder","model":"REC","serial":"R1","path":"1",`,
    `"input_unit":"V","output_unit":"counts","gain":1000}]}]},`,
    `{"channel":"LHZ","periods":[{"start":"2024-01-01T00:00:00Z","sample_rate":0.1,`,
    `"problem":"missing link: nothing is plugged into R1:2",`,
    `"stages":[{"kind":"recorder","model":"REC","serial":"R1","path":"2",`,
    `"input_unit":"V","output_unit":"counts","gain":1000}]}]}]}`,
  ]

  expect written == "{json.pretty(expected.join(""))}\n"
}

test "a station's file spells a coordinate as JSON spells a float, and keeps the sign of a zero" {
  (written, spelled) = each(
    ("0.00001", "0.00001"),
    ("1e-7", "1e-7"),
    ("-0.0", "-0.0"),
    ("-1e-999", "-0.0"),
    ("+.50", "0.5"),
    ("5.0", "5"),
  )
  key = each("latitude", "longitude", "elevation")
  found = history.read(described_log("station RIM {key}={written}"))
  expect station_json(found.catalog.stations["RIM"], found.timelines_by_station["RIM"])
    .contains("\"{key}\": {spelled},\n")
}

test "a period has its azimuth and dip if it has them, and its depth unless that's 0" {
  (sensor, placing, expected) = each(
    ("T1:N", "T1 depth=0", `"azimuth":0,"dip":0,`),
    ("T1:E", "T1 azimuth=350.1 depth=0.3", `"azimuth":80.1,"dip":0,"depth":0.3,`),
    ("M1", "M1 depth=-1.5", `"depth":-1.5,`),
  )
  found = history.read(described_log("""
    visit 2024-01-01 EAST
      install T1 M1 R1
      place {placing}
      plug {sensor} R1:1
      record X R1:1 rate=1
    """))
  written = station_json(found.catalog.stations["EAST"], found.timelines_by_station["EAST"])
  next = if sensor == "M1" { `"problem"` } else { `"unit"` }
  expect written.words().list().join("").contains(`"sample_rate":1,` + expected + next)
}

test "the table has a row for each period, with a factor or a problem" {
  expect factors_csv(sample()) == """
    station,channel,start,end,sample_rate,unit,sensitivity,conversion_factor,problem
    RIM,EHZ,2024-01-01T00:00:00Z,2024-02-01T10:30:00Z,100,m/s,-300,-0.00333333333333,
    RIM,LHZ,2024-01-01T00:00:00Z,,0.1,,,,missing link: nothing is plugged into R1:2

    """
}

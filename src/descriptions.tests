import ./helpers { described_log }

fn sample() -> History {
  history.read(described_log("""
    station RIM name="The \\"rim\\"" latitude=-8.25
    visit 2024-01-01 RIM
      install S1 R1
      record LHZ R1:2 rate=0.1
      plug S1 R1:1
      record EHZ R1:1 rate=100
    calibration 2024-01-01 S1 gain=-0.3
    visit 2024-02-01T10:30 RIM
      stop EHZ
    """))
}

test "a station's file has its channels in order, and each period's stages" {
  found = sample()
  written = station_json(found.catalog.stations["RIM"], found.timelines["RIM"])
  expected = [
    `{"station":"RIM","name":"The \"rim\"","latitude":-8.25,"channels":[`,
    `{"channel":"EHZ","periods":[{"start":"2024-01-01T00:00:00Z","end":"2024-02-01T10:30:00Z",`,
    `"sample_rate":100,"unit":"m/s","sensitivity":-300,"conversion_factor":-0.00333333333333,`,
    `"stages":[{"kind":"sensor","model":"ONE","serial":"S1","path":"Z",`,
    `"input_unit":"m/s","output_unit":"V","gain":-0.3},`,
    `{"kind":"recorder","model":"REC","serial":"R1","path":"1",`,
    `"input_unit":"V","output_unit":"counts","gain":1000}]}]},`,
    `{"channel":"LHZ","periods":[{"start":"2024-01-01T00:00:00Z","sample_rate":0.1,`,
    `"problem":"missing link: nothing is plugged into R1:2",`,
    `"stages":[{"kind":"recorder","model":"REC","serial":"R1","path":"2",`,
    `"input_unit":"V","output_unit":"counts","gain":1000}]}]}]}`,
  ]

  expect written == "{json.pretty(expected.join(""))}\n"
}

test "the table has a row for each period, with a factor or a problem" {
  expect factors_csv(sample()) == """
    station,channel,start,end,sample_rate,unit,sensitivity,conversion_factor,problem
    RIM,EHZ,2024-01-01T00:00:00Z,2024-02-01T10:30:00Z,100,m/s,-300,-0.00333333333333,
    RIM,LHZ,2024-01-01T00:00:00Z,,0.1,,,,missing link: nothing is plugged into R1:2

    """
}

import ./helpers { log, measure, mistakes_in }

fn catalog_of(text: Str) -> Catalog { read(lines.split(log(text))) }

fn mistakes(text: Str) -> Text { mistakes_in(() => _ = catalog_of(text)) }

fn coordinate_of(written: Str) -> Coordinate { Coordinate { value: measure(written), written } }

const described = """
  instrument S1 model=T120
  instrument R1 model=Q1
  sensor T120 input=m/s output=V gain=1200 paths=Z,N,E
  recorder Q1 input=V gain=4e5
  station SUMT name="North rim" latitude=-90 longitude=180 elevation=-12.5
  """

test "an instrument can be described before its model" {
  catalog = catalog_of(described)
  expect catalog.model_of("S1").paths == ["Z", "N", "E"]
  expect catalog.model_of("R1").output_unit == "counts"
  expect catalog.stations["SUMT"] == Station {
    code: "SUMT",
    name: "North rim",
    latitude: coordinate_of("-90"),
    longitude: coordinate_of("180"),
    elevation: coordinate_of("-12.5"),
  }
}

test "a path can be left out only if there's just one" {
  catalog = catalog_of(described)
  line = lines.split(log("stop HHZ"))[0]
  expect catalog.link(line, "R1") == Link { serial: "R1", path: "1" }
  expect catalog.link(line, "S1:N") == Link { serial: "S1", path: "N" }
  expect catalog.link(line, each("S1", "S1:X", "R1:", "s1:Z", ":Z")) fails Mistake { .. }
}

test "every faulty model and station is reported" {
  expect mistakes("""
    sensor A input=m/s gain=1
    sensor B input= output=V gain=1
    amplifier C input=V output=V gain=0
    recorder D input=V gain=1 paths=1,2,1
    recorder E input=V gain=1 paths=1, 2
    station F latitude=90.1
    station G longitude=-181
    station H elevation=high
    """)
    == """
      log:1: output= is missing, expected: sensor MODEL input=UNIT output=UNIT gain=NUMBER [paths=A,B,C] [axes=AZIMUTH/DIP,...] [frequency=HZ]
      log:2: input= is empty
      log:3: gain=0 is zero, out of range or not a number
      log:4: a path is listed twice
      log:5: wrong number of words, expected: recorder MODEL input=UNIT gain=NUMBER [paths=A,B,C]
      log:6: latitude has to be from -90 to 90
      log:7: longitude has to be from -180 to 180
      log:8: elevation=high isn't a number
      """
}

const two_paths = "sensor TWO input=m/s output=V gain=1 paths=B,A"

fn model_with(settings: Str) -> Model { catalog_of("{two_paths} {settings}").models["TWO"] }

test "a sensor's axes belong to its paths, in order" {
  found = model_with("axes=359.9/-90,0/90").axes
  expect found.map((path, axis) => "{path} {axis.azimuth} {axis.dip}") == ["B 359.9 -90", "A 0 90"]
  expect model_with("").axes.is_empty()
}

test "a sensor's gain holds at 1 Hz, unless another frequency is given" {
  (setting, hertz) = each(("", "1"), ("frequency=0", "0"), ("frequency=0.02", "0.02"))
  expect "{model_with(setting).frequency}" == hertz
}

test "faulty axes and frequencies are mistakes" {
  (setting, message) = each(
    ("axes=0/0", "axes= needs one AZIMUTH/DIP for each path: B, A"),
    ("axes=0/0,0/0,0/0", "axes= needs one AZIMUTH/DIP for each path: B, A"),
    ("axes=", `"" isn't an AZIMUTH/DIP such as 90/0`),
    ("axes=0/0,90", `"90" isn't an AZIMUTH/DIP such as 90/0`),
    ("axes=0/0,0/0/0", `"0/0/0" isn't an AZIMUTH/DIP such as 90/0`),
    ("axes=0/0,0/up", `"0/up" isn't an AZIMUTH/DIP such as 90/0`),
    ("axes=0/0,360/0", "an azimuth has to be from 0 to below 360, not 360"),
    ("axes=-0.1/90,0/0", "an azimuth has to be from 0 to below 360, not -0.1"),
    ("axes=0/90.1,0/0", "a dip has to be from -90 to 90, not 90.1"),
    ("axes=0/-90.1,0/0", "a dip has to be from -90 to 90, not -90.1"),
    ("frequency=-0.1", "a frequency can't be negative"),
    ("frequency=", "frequency= isn't a number"),
  )
  expect mistakes("{two_paths} {setting}") == "log:1: {message}"
}

test "only a sensor has axes or a frequency" {
  model = each("amplifier A input=V output=V gain=1", "recorder R input=V gain=1")
  expect mistakes("{model} {each("axes=0/0", "frequency=1")}").starts_with("log:1: unexpected ")
}

test "an instrument needs a model" {
  expect mistakes("instrument S1 model=T120") == "log:1: no model T120 is described"
}

test "a name is described once, whatever its case" {
  expect mistakes("{described}\ninstrument s1 model=Q1")
    == "log:6: instrument s1 is already described at log:1"
  expect mistakes("{described}\nstation SUMT")
    == "log:6: station SUMT is already described at log:5"
  expect mistakes("{described}\nrecorder t120 input=V gain=1")
    == "log:6: model t120 is already described at log:3"
  expect mistakes("{described}\nstation S1") == ""
}

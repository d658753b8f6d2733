fn stage(serial: Str, kind: Kind, input_unit: Str, output_unit: Str, gain: Str) -> Stage {
  Stage {
    link: Link { serial, path: "1" },
    model: "M",
    kind,
    input_unit,
    output_unit,
    gain: Number.read(gain) else panic("{gain} is a number"),
  }
}

fn sensor() -> Stage { stage("S", :sensor, "m/s", "V", "1200") }

fn amplifier(input: Str, output: Str) -> Stage { stage("A", :amplifier, input, output, "-0.5") }

fn recorder() -> Stage { stage("R", :recorder, "V", "counts", "4e5") }

fn described(stages: [Stage]) -> Text {
  match response(stages) {
    :converts(found) => "{found.sensitivity} counts per {found.unit}, factor {found.factor()}"
    :faulty(fault) => "{fault}"
  }
}

test "a whole chain has the product of its gains" {
  expect described([sensor(), recorder()]) == "480000000 counts per m/s, factor 2.08333333333e-9"
  expect described([sensor(), amplifier("V", "mA"), amplifier("mA", "V"), recorder()])
    == "120000000 counts per m/s, factor 8.33333333333e-9"
}

test "a chain that doesn't start at a sensor has a missing link" {
  expect described([recorder()]) == "missing link: nothing is plugged into R:1"
  expect described([amplifier("V", "V"), recorder()]) == "missing link: nothing is plugged into A:1"
}

test "units have to match at every cable, even in their case" {
  expect described([sensor(), amplifier("v", "V"), recorder()])
    == "mismatched units: S:1 gives V but A:1 takes v"
  expect described([sensor(), amplifier("V", "mV"), recorder()])
    == "mismatched units: A:1 gives mV but R:1 takes V"
}

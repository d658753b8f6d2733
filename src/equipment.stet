// The instruments that signals pass through.
import ./directions { Direction }
import ./measures { Measure }
import ./numbers { Number }

pub type Serial = Text
pub type Kind = sensor | amplifier | recorder

// What every recorder puts out.
pub const counts = "counts"

// Each of a model's paths carries one signal from an input to an output, and multiplies it by the
// gain. A three-component sensor has three.
pub data Model {
  name: Text,
  kind: Kind,
  input_unit: Text,
  output_unit: Text,
  gain: Number,
  paths: List<Text>,

  // Only a sensor's description gives these.
  axes: Map<Text, Direction>,  // where each path points if the sensor faces north, or empty
  frequency: Measure,          // in hertz, at which the gain holds
}

// One path of one instrument.
pub data Link { serial: Serial, path: Text }

pub Link is Shown {
  fn text(self) -> Text { "{@serial}:{@path}" }
}

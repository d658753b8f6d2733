// Decides whether a signal chain has a conversion factor, and works it out.
import ./equipment { Kind, Link }
import ./numbers { LongNumber, Number }

// A link of a chain, with the properties that it had at some time. A chain lists its stages in the
// order that the signal passes through them.
pub data Stage {
  link: Link,
  model: Text,
  kind: Kind,
  input_unit: Text,
  output_unit: Text,
  gain: Number,
}

pub type Fault = missing_link(before: Stage) | mismatched_units(source: Stage, target: Stage)

// The sensitivity is in counts for each `unit`.
pub data Conversion { unit: Text, sensitivity: LongNumber }

pub type Response = converts(Conversion) | faulty(Fault)

// Multiplying a reading in counts by this gives it in `unit`.
pub fn Conversion.factor(self) -> LongNumber {
  claim result.is_reciprocal_of(@sensitivity)

  @sensitivity.reciprocal()
}

// The stages are those that lead to a recorder, and include it.
pub fn response(stages: [Stage]) -> Response {
  require stages.size > 0

  claim (result is :converts(_)) == is_sound(stages)

  // The sensitivity is the product of all the gains, for the unit that the sensor measures.
  claim if result is :converts(conversion) {
    conversion.unit == stages[0].input_unit
      and conversion.sensitivity.is_product_of(stages.map(stage => stage.gain))
  }

  // The fault that's reported is the first along the signal's way.
  claim if result is :faulty(fault) { is_first_fault(fault, stages) }

  if stages[0].kind is not :sensor { return :faulty(:missing_link(stages[0])) }
  for i in 1..stages.size {
    if stages[i - 1].output_unit != stages[i].input_unit {
      return :faulty(:mismatched_units(stages[i - 1], stages[i]))
    }
  }

  sensitivity = numbers.product(stages.map(stage => stage.gain))
  :converts(Conversion { unit: stages[0].input_unit, sensitivity })
}

// The chain starts at a sensor, and its units all match.
pub spec fn is_sound(stages: [Stage]) -> Bool {
  stages.size > 0
    and stages[0].kind is :sensor
    and every i in 1..stages.size { stages[i - 1].output_unit == stages[i].input_unit }
}

pub spec fn is_first_fault(fault: Fault, stages: [Stage]) -> Bool {
  match fault {
    :missing_link(stage) => stages.first() == stage and stage.kind is not :sensor
    :mismatched_units(source, target) => source.output_unit != target.input_unit
      and any i in 1..stages.size {
        is_sound(stages[..i]) and stages[i - 1] == source and stages[i] == target
      }
  }
}

pub Fault is Shown {
  fn text(self) -> Text {
    match self {
      :missing_link(stage) => "missing link: nothing is plugged into {stage.link}"
      :mismatched_units(source, target) => {
        gives = "{source.link} gives {source.output_unit}"
        "mismatched units: {gives} but {target.link} takes {target.input_unit}"
      }
    }
  }
}

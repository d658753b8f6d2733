import ./equipment { Link }

fn at(second: Int) -> Moment { Moment.from_seconds(second) }

fn setup_with_rate(rate: Int) -> Setup {
  stage = Stage {
    link: Link { serial: "R", path: "1" },
    model: "M",
    kind: :recorder,
    input_unit: "V",
    output_unit: "counts",
    gain: Number { digits: 1, exponent: 0 },
  }

  Setup { rate: Number { digits: rate, exponent: 0 }, stages: [stage] }
}

// Gives the channel one rate for each second, where 0 means that it isn't recorded.
fn periods_of(rates: [Int]) -> Text {
  var timeline = Timeline.new()
  for second, rate in rates {
    timeline.update(at(second), if rate == 0 { none } else { setup_with_rate(rate) })
  }

  timeline.periods
    .map(period => {
      end = period.end.map(time => "{time.seconds()}") else ""
      "{period.start.seconds()}..{end}={period.setup.rate}"
    })
    .join(" ")
}

test "a period lasts until the setup changes" {
  expect periods_of([5, 5, 7, 7, 5]) == "0..2=5 2..4=7 4..=5"
}

test "time without recording belongs to no period" {
  expect periods_of([0, 0]) == ""
  expect periods_of([0, 5, 0, 0, 5, 0]) == "1..2=5 4..5=5"
}

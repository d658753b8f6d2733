// A slow, plain model of the rules. It works on names such as "T1:Z", traces every
// channel on every day, and shares no code with the program.
import ./helpers { described_log, described_periods }
import ./history
import ./lines { Mistakes }

table Instrument | serial: Str | paths: Str | gain: Int {
  s1             | "S1"        | "Z"        | 100
  s2             | "S2"        | "Z"        | 100
  t1             | "T1"        | "Z N E"    | 200
  a1             | "A1"        | "1"        | 10
  a2             | "A2"        | "1"        | 10
  r1             | "R1"        | "1 2"      | 1000
  r2             | "R2"        | "1 2"      | 1000
}

table Output | text: Str {
  s1         | "S1:Z"
  s2         | "S2:Z"
  z          | "T1:Z"
  n          | "T1:N"
  a1         | "A1:1"
  a2         | "A2:1"
}

table Input | text: Str {
  a1        | "A1:1"
  a2        | "A2:1"
  r1        | "R1:1"
  r1_second | "R1:2"
  r2        | "R2:1"
}

table Code | text: Str {
  east     | "EAST"
  west     | "WEST"
}

table Channel | text: Str {
  high        | "EHZ"
  low         | "ELZ"
}

table Value | number: Int {
  ten       | 10
  hundred   | 100
}

type Move =
  | next_day
  | calibrate(Output, Value)
  | install(Code, Instrument)
  | remove(Code, Instrument)
  | swap(Code, Instrument, Instrument)
  | plug(Code, Output, Input)
  | unplug(Code, Output, Input)
  | record(Code, Channel, Input, Value)
  | stop(Code, Channel)

data Tap { code: Code, channel: Channel, input: Text, rate: Int }

type World {
  places: List<(Instrument, Code)> = [],
  cables: List<(Text, Text)> = [],
  taps: List<Tap> = [],
  calibrations: List<(Int, Text, Int)> = [],
  day: Int = 0,
}

fn owner(link: Str) -> Instrument {
  Instrument.all.first_where(each => link.starts_with(each.serial)) else panic("a known link")
}

fn Instrument.role(self) -> Str {
  if self is :t1 { "S" } else { @serial[..1] }
}

fn date_of(day: Int) -> Text { "{2000 + day}-01-01" }

fn Move.written(self, day: Int) -> Text {
  (code, step) = match self {
    :next_day => return ""
    :calibrate(link, gain) => return "calibration {date_of(day)} {link.text} gain={gain.number}\n"
    :install(code, one) => (code, "install {one.serial}")
    :remove(code, one) => (code, "remove {one.serial}")
    :swap(code, one, other) => (code, "swap {one.serial} {other.serial}")
    :plug(code, from, to) => (code, "plug {from.text} {to.text}")
    :unplug(code, from, to) => (code, "unplug {from.text} {to.text}")
    :record(code, channel, at, rate) => (code, "record {channel.text} {at.text} rate={rate.number}")
    :stop(code, channel) => (code, "stop {channel.text}")
  }

  "visit {date_of(day)} {code.text}\n{step}\n"
}

// Makes the move, whether or not it's possible, and says whether it was.
fn World.make(edit self, move: Move) -> Bool {
  before = copy self
  match move {
    :next_day => @day += 1
    :calibrate(link, gain) => @calibrations.push((@day, link.text, gain.number))
    :install(code, one) => @places.push((one, code))
    :remove(code, one) => {
      if not @places.has((one, code)) { return false }
      @places.retain(place => place != (one, code))
      @cables.retain(((from, to)) => owner(from) != one and owner(to) != one)
      @taps.retain(tap => owner(tap.input) != one)
    }
    :swap(code, one, other) => {
      if one == other or not @places.has((one, code)) or one.role() != other.role() { return false }
      @places = @places.filter(place => place.0 != one) + [(other, code)]
      for edit cable in @cables {
        cable.0 = cable.0.replace(one.serial, other.serial)
        cable.1 = cable.1.replace(one.serial, other.serial)
      }

      for edit tap in @taps { tap.input = tap.input.replace(one.serial, other.serial) }
    }
    :plug(code, from, to) => {
      if not @places.has((owner(to.text), code)) { return false }
      @cables.push((from.text, to.text))
    }
    :unplug(code, from, to) => {
      if not @places.has((owner(to.text), code)) { return false }
      @cables.retain(cable => cable.0 != from.text or cable.1 != to.text)
    }
    :record(code, channel, input, rate) => {
      @taps.push(Tap { code, channel, input: input.text, rate: rate.number })
    }
    :stop(code, channel) => @taps.retain(tap => tap.code != code or tap.channel != channel)
  }

  self != before and @is_possible()
}

fn World.is_possible(self) -> Bool {
  @places.all(place => @places.count(other => other.0 == place.0) == 1)
    and @calibrations.all(one => @calibrations.count(it => it.0 == one.0 and it.1 == one.1) == 1)
    and @taps.all(tap => @taps.count(it => it.code == tap.code and it.channel == tap.channel) == 1)
    and @taps.all(
      tap => owner(tap.input).role() == "R" and @places.has((owner(tap.input), tap.code))
    )
    and @cables.all(((from, to)) => {
      @cables.count(other => other.1 == to) == 1
        and owner(from).paths.contains(from[3..])
        and Code.all.any(
          code => @places.has((owner(from), code)) and @places.has((owner(to), code))
        )
        and @links_to(to).size < 10
    })
}

// Gives up at 10 links, which only a loop can reach.
fn World.links_to(self, last: Str) -> List<Text> {
  var links: List<Text> = [last]
  while links.size < 10 and @cables.first_where(cable => cable.1 == links[0]) is some(cable) {
    links.insert(0, cable.0)
  }

  links
}

fn World.readings(self, code: Code, channel: Channel) -> Text? {
  tap = try @taps.first_where(tap => tap.code == code and tap.channel == channel)
  stages = @links_to(tap.input).map(link => {
    "{link}={@calibrations.last_where(each => each.1 == link)?.2 else owner(link).gain}"
  })

  "{stages.join(" ")} at {tap.rate}"
}

fn modeled_periods(days: [World]) -> List<Text> {
  var periods = List<Text>()
  for code in Code.all {
    for channel in Channel.all {
      for run in days.chunks_by(world => world.readings(code, channel)) {
        readings = run[0].readings(code, channel) else continue
        end_day = run[0].day + run.size
        end = if end_day < days.size { date_of(end_day) } else { "" }
        periods.push("{code.text} {channel.text} {date_of(run[0].day)}..{end} {readings}")
      }
    }
  }

  periods
}

// Without these, few generated logs would ever have a whole chain.
const first_moves: List<Move> = [
  :install(:east, :t1),
  :install(:east, :a1),
  :install(:east, :r1),
  :plug(:east, :z, :a1),
  :plug(:east, :a1, :r1),
  :record(:east, :high, :r1, :hundred),
  :next_day,
]

test "periods and refusals match the model's" (days_of_moves: [List<Move>; 4]) {
  var world = World {}, days = List<World>(), earlier_text = "", today = ""
  for move in first_moves + days_of_moves.flat_map(moves => moves + [Move.next_day]) {
    written = move.written(world.day)
    var next = world
    if not next.make(move) {
      expect history.read(described_log(today + written + earlier_text)) fails Mistakes { .. }
      continue
    }

    today += written
    if move is :next_day {
      days.push(world)
      earlier_text = today + earlier_text  // The latest day comes first, so the log is unsorted.
      today = ""
    }

    world = next
  }

  expect described_periods(earlier_text) == modeled_periods(days)
}

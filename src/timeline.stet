// Divides a channel's life into periods with constant properties.
import ./chain { Stage }
import ./directions { Direction }
import ./measures { Measure }
import ./numbers { Number }

// All that affects a channel's readings. The stages end at the recorder.
pub data Setup {
  rate: Number,
  stages: List<Stage>,
  direction: Direction? = none,
  depth: Measure = measures.zero,
} where stages.size > 0

// A period includes its start and not its end. It has no end if it's still going on.
pub data Period { start: Moment, end: Moment?, setup: Setup }

pub type Timeline { pub readonly periods: List<Period> = [] }
  // No period is empty.
  claim every period in @periods {
    if period.end is some(end) { period.start < end }
  }

  // Periods never overlap: each has ended by the time that any later one starts.
  claim every later in 0..@periods.size {
    every earlier in 0..later {
      @periods[earlier].end is some(end) and end <= @periods[later].start
    }
  }

  // A period never follows straight on from one with the same setup.
  claim every i in 1..@periods.size {
    @periods[i - 1].end != @periods[i].start or @periods[i - 1].setup != @periods[i].setup
  }

// One station's timelines, by channel.
pub type Timelines = Map<Text, Timeline>

pub fn Timeline.new() -> Timeline { Timeline {} }

// Says what the setup is from `now` on, which is none while the channel isn't recorded.
pub fn Timeline.update(edit self, now: Moment, take setup: Setup?) {
  proved require @last_changed_before(now)

  claim @last_changed_by(now)

  // The past is left as it was, and from now on the channel has this setup and no other.
  claim every time: Moment, other: Setup {
    @has(time, other) == if time < now { (old self).has(time, other) } else { old setup == other }
  }

  claim every time: Moment {
    @setup_at(time) == if time < now { (old self).setup_at(time) } else { old setup }
  }

  if @periods.last() is some(last) and last.end is none {
    if setup == last.setup { return }
    @periods[@periods.size - 1].end = now
  }

  if take setup is some(next) { @periods.push(Period { start: now, end: none, setup: next }) }
}

// The earliest time at which both have a period.
pub fn Timeline.first_overlap(self, other: Timeline) -> Moment? {
  claim (result is none) == @is_apart_from(other)

  var i = 0, j = 0
  while @periods.get(i) is some(ours) and other.periods.get(j) is some(theirs) {
    invariant every a, one in @periods {
      every b, another in other.periods {
        if a < i or b < j { not one.overlaps(another) }
      }
    }

    if ours.end is some(end) and end <= theirs.start {
      i += 1
    } else if theirs.end is some(end) and end <= ours.start {
      j += 1
    } else {
      return max(ours.start, theirs.start)
    }
  }

  none
}

// The setup of the period that includes this time, if there is one.
pub spec fn Timeline.setup_at(self, time: Moment) -> Setup? {
  opaque

  claim every setup: Setup { (result == setup) == @has(time, setup) }
  claim every period in @periods {
    if period.includes(time) { result == period.setup }
  }

  claim result is none
    or any period in @periods { period.includes(time) and result == period.setup }

  @periods.first_where(period => period.includes(time))?.setup
}

pub spec fn Timeline.last_changed_before(self, time: Moment) -> Bool {
  if @periods.last() is some(last) { (last.end else last.start) < time }
}

pub spec fn Timeline.last_changed_by(self, time: Moment) -> Bool {
  if @periods.last() is some(last) { (last.end else last.start) <= time }
}

spec fn Timeline.has(self, time: Moment, setup: Setup) -> Bool {
  any period in @periods { period.setup == setup and period.includes(time) }
}

pub spec fn Period.includes(self, time: Moment) -> Bool {
  @start <= time and if @end is some(end) { time < end }
}

// Two periods share a time exactly if one of them starts during the other.
spec fn Period.overlaps(self, other: Period) -> Bool {
  @includes(other.start) or other.includes(@start)
}

pub spec fn Timeline.is_apart_from(self, other: Timeline) -> Bool {
  every ours in @periods {
    every theirs in other.periods { not ours.overlaps(theirs) }
  }
}

// A period starts exactly when there's a setup, and it isn't the one of a microsecond earlier.
pub proof fn begins_at_changes(timeline: Timeline, earlier: Moment, now: Moment) {
  require earlier.micros() + 1 == now.micros()

  claim (any period in timeline.periods { period.start == now })
    == (timeline.setup_at(now) is not none and timeline.setup_at(now) != timeline.setup_at(earlier))
}

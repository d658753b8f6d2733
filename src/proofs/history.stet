// The rules that staff rely on, said of any finished history's periods. They're worded without the
// replay, so they'd catch a mistake in what it claims.
part of history

// No instrument is in periods of two stations at once.
pub proof fn is_never_at_two_stations(
  history: History,
  time: Moment,
  here: (Text, Text),
  there: (Text, Text),
  ours: Period,
  theirs: Period,
) {
  require history.has_period(here.0, here.1, ours), ours.includes(time)
  require history.has_period(there.0, there.1, theirs), theirs.includes(time)
  require here.0 != there.0

  claim every our in ours.setup.stages {
    every their in theirs.setup.stages { our.link.serial != their.link.serial }
  }

  then = history.network_at(time)
  holds_setup(history, time, here.0, here.1, ours)

  // The other period holds a setup of the same network, in which an instrument has one station.
  holds_setup(history, time, there.0, there.1, theirs)
  network.chains_share_nothing(then, history.catalog, here, there, ours.setup, theirs.setup)
}

// All through a period, its instruments are at its station.
pub proof fn has_its_instruments(history: History, station: Text, channel: Text, period: Period) {
  require history.has_period(station, channel, period)

  claim every time: Moment {
    if period.includes(time) {
      every stage in period.setup.stages {
        history.network_at(time).whereabouts.get(stage.link.serial) == station
      }
    }
  } by {
    holds_setup(history, time, station, channel, period)
  }
}

// All through a period, each stage has the gain of its latest calibration, or else its model's.
pub proof fn has_latest_gain(
  history: History,
  time: Moment,
  station: Text,
  channel: Text,
  period: Period,
) {
  require history.has_period(station, channel, period), period.includes(time)

  claim every stage in period.setup.stages {
    if latest_gain(history.events[..history.done_by(time)], stage.link) is some(gain) {
      stage.gain == gain
    } else {
      history.catalog.model(stage.link.serial)?.gain == stage.gain
    }
  }

  holds_setup(history, time, station, channel, period)
  keeps_calibrations(history, history.done_by(time))
}

// A period begins exactly when a channel is recorded with a setup that it didn't have just before.
pub proof fn begins_at_changes(
  history: History,
  station: Text,
  channel: Text,
  earlier: Moment,
  now: Moment,
  was: Setup?,
  has: Setup?,
) {
  require earlier.micros() + 1 == now.micros()
  require history.network_at(earlier).has_setup(station, channel, history.catalog, was)
  require history.network_at(now).has_setup(station, channel, history.catalog, has)

  claim (any period in history.periods_of(station, channel) { period.start == now })
    == (has is not none and has != was)

  network.has_one_setup(
    history.network_at(earlier),
    history.catalog,
    station,
    channel,
    was,
    setup_at(history.timelines_by_station, station, channel, earlier),
  )
  network.has_one_setup(
    history.network_at(now),
    history.catalog,
    station,
    channel,
    has,
    setup_at(history.timelines_by_station, station, channel, now),
  )
  if history.timelines_by_station.get(station) is some(timelines)
      and timelines.get(channel) is some(found) {
    timeline.begins_at_changes(found, earlier, now)
  }
}

spec fn latest_gain(dated: [Event], link: Link) -> Number? {
  last = try dated.last()
  if last.action is :calibrate(calibrated, gain) and calibrated == link { return gain }
  latest_gain(dated[..dated.size - 1], link)
}

proof fn holds_setup(history: History, time: Moment, station: Text, channel: Text, period: Period) {
  require history.has_period(station, channel, period), period.includes(time)

  claim history.network_at(time).has_setup(station, channel, history.catalog, period.setup)

  prove agree(history.timelines_by_station, time, history.network_at(time), history.catalog)
}

proof fn keeps_calibrations(history: History, done: Int) {
  require 0 <= done <= history.events.size
  decreases done

  claim every link: Link {
    history.networks[done].calibrated_gains.get(link) == latest_gain(history.events[..done], link)
  }

  if done > 0 { keeps_calibrations(history, done - 1) }
}

// Replays a log from its first event to its last, and keeps each channel's periods.
part proofs/history

import ./catalog { Catalog }
import ./equipment { Link }
import ./events { Event }
import ./lines { LogFile, Mistakes }
import ./network { Network, affects_one_station }
import ./numbers { Number }
import ./timeline { Period, Setup, Timeline, Timelines }
import ./times { time_text }

type TimelinesByStation = Map<Text, Timelines>

pub type History {
  pub readonly catalog: Catalog,
  pub readonly events: List<Event>,
  pub readonly timelines_by_station: TimelinesByStation,

  // The network before each event, and then after the last.
  pub readonly networks: ProofOnly<List<Network>>,
}
  claim events.are_in_order(@events)
  claim is_replay(@networks, @events, @catalog)

  // At any time, each channel's period holds the setup that the events up to then leave it with.
  claim every done in 0..=@events.size {
    every time: Moment {
      if is_between(time, @events, done) {
        agree(@timelines_by_station, time, @networks[done], @catalog)
      }
    }
  }

pub data ChannelPeriod { station: Str, channel: Str, period: read Period }

pub fn read(files: [LogFile]) -> History {
  claim if succeeds {
    any events.read(_, _) returned dated { identical(result.events, dated) }
  }

  log = lines.split(files)
  described = catalog.read(log)
  dated = events.read(log, described)
  replay(dated, described)
}

// The replay stops at the first step that can't have happened, since later ones depend on it.
fn replay(take dated: List<Event>, take described: Catalog) -> History {
  proved require events.are_in_order(dated)

  claim if fails { Network.apply failed _ }
  claim if succeeds {
    identical(result.events, old dated) and identical(result.catalog, old described)
  }

  var network = Network.new(), by_station = TimelinesByStation(), stale = Set<Text>()
  spec var networks: List<Network> = [network]
  for station, _ in described.stations {
    invariant every _, timelines in by_station { timelines.is_empty() }

    by_station[station] = Map()
  }

  for at, event in dated {
    invariant is_replay(networks, dated[..at], described) and identical(networks[at], network)
    invariant stale.is_empty() or (0 < at < dated.size and dated[at - 1].time == dated[at].time)
    invariant if dated.get(at) is some(next) {
      every _, timelines in by_station { last_changed_before(timelines, next.time) }
    }

    invariant every done in 0..at {
      every time: Moment {
        if is_between(time, dated, done) { agree(by_station, time, networks[done], described) }
      }
    }

    invariant every time: Moment, station: Text, channel: Text {
      if (at == 0 or dated[at - 1].time <= time) and not stale.has(station) {
        network.has_setup(station, channel, described, setup_at(by_station, station, channel, time))
      }
    }

    network.apply(event.action, described) catch refusal {
      fail Mistakes { list: [event.written_at.mistake("{refusal} ({time_text(event.time)})")] }
    }

    proof affects_one_station(networks[at], event.action, network, described)
    spec networks = networks + [network]
    if network.station_affected_by(event.action) is some(station) { stale.add(station) }

    // Channels are traced only after all of a moment's events, so that the wiring halfway through a
    // visit never becomes a period.
    if dated.get(at + 1)?.time != event.time {
      trace_stations(edit by_station, event.time, network, stale, described)
      stale = Set()
    }
  }

  History {
    catalog: described,
    events: dated,
    timelines_by_station: by_station,
    networks: proof_only(networks),
  }
}

// In order of station, channel and time.
pub fn History.periods(self) -> List<ChannelPeriod> {
  // It lists every period, and only under its own station and channel.
  claim every each in result { @has_period(each.station, each.channel, each.period) }
  claim every station: Text, channel: Text, period: Period {
    if @has_period(station, channel, period) { lists(result, station, channel, period) }
  }

  var periods = List<ChannelPeriod>()
  for station, timelines in @timelines_by_station {
    invariant every each in periods { @has_period(each.station, each.channel, each.period) }

    for channel, timeline in timelines {
      invariant every name: Text, period: Period {
        if @has_period(station, name, period) and not _rest.has(name) {
          lists(periods, station, name, period)
        }
      }

      for period in timeline.periods { periods.push(ChannelPeriod { station, channel, period }) }
    }
  }

  periods.sort_by(each => (each.station, each.channel))
  periods
}

fn trace_stations(
  edit by_station: TimelinesByStation,
  now: Moment,
  network: Network,
  stations: Set<Text>,
  described: Catalog,
) {
  proved require every _, timelines in by_station { last_changed_before(timelines, now) }

  claim every _, timelines in by_station { last_changed_by(timelines, now) }
  claim every time: Moment, station: Text, channel: Text {
    setup = setup_at(by_station, station, channel, time)
    if now <= time and stations.has(station) {
      network.has_setup(station, channel, described, setup)
    } else {
      setup == setup_at(old by_station, station, channel, time)
    }
  }

  for station in stations {
    invariant every code, timelines in by_station {
      last_changed_by(timelines, now)
        and (not _rest.has(code) or last_changed_before(timelines, now))
    }

    invariant every time: Moment, code: Text, channel: Text {
      setup = setup_at(by_station, code, channel, time)
      if now <= time and stations.has(code) and not _rest.has(code) {
        network.has_setup(code, channel, described, setup)
      } else {
        setup == setup_at(old by_station, code, channel, time)
      }
    }

    trace_channels(edit by_station[station], now, network, station, described)
  }
}

fn trace_channels(
  edit timelines: Timelines,
  now: Moment,
  network: Network,
  station: Text,
  described: Catalog,
) {
  proved require last_changed_before(timelines, now)

  claim last_changed_by(timelines, now)
  claim every time: Moment, channel: Text {
    setup = channel_setup_at(timelines, channel, time)
    if now <= time {
      network.has_setup(station, channel, described, setup)
    } else {
      setup == channel_setup_at(old timelines, channel, time)
    }
  }

  recorded = network.sites[station].channels
  for channel, _ in recorded {
    invariant last_changed_before(timelines, now)
    invariant every time: Moment, name: Text {
      channel_setup_at(timelines, name, time) == channel_setup_at(old timelines, name, time)
    }

    invariant every name: Text {
      not recorded.has(name) or _rest.has(name) or timelines.has(name)
    }

    if not timelines.has(channel) { timelines[channel] = Timeline.new() }
  }

  spec before = timelines
  for channel, edit timeline in timelines {
    invariant every name, each in timelines {
      if _rest.has(name) { each.last_changed_before(now) } else { each.last_changed_by(now) }
    }

    invariant every name: Text { timelines.has(name) == before.has(name) }
    invariant every time: Moment, name: Text {
      setup = channel_setup_at(timelines, name, time)
      if now <= time and before.has(name) and not _rest.has(name) {
        network.has_setup(station, name, described, setup)
      } else {
        setup == channel_setup_at(before, name, time)
      }
    }

    timeline.update(now, network.setup(station, channel, described))
  }
}

// How many of the events have happened by this time.
pub spec fn History.done_by(self, time: Moment) -> Int {
  claim 0 <= result <= @events.size and is_between(time, @events, result)
  claim every at, event in @events { (at < result) == (event.time <= time) }

  @events.find_where(event => time < event.time) else @events.size
}

pub spec fn History.network_at(self, time: Moment) -> Network { @networks[@done_by(time)] }

spec fn History.periods_of(self, station: Text, channel: Text) -> [Period] {
  timelines = @timelines_by_station.get(station) else return []
  found = timelines.get(channel) else return []
  found.periods
}

pub spec fn History.has_period(self, station: Text, channel: Text, period: Period) -> Bool {
  @periods_of(station, channel).has(period)
}

// Whether the networks start from nothing, and each is what an allowed event makes of the last.
pub spec fn is_replay(networks: [Network], dated: [Event], described: Catalog) -> Bool {
  networks.size == dated.size + 1 and networks[0].is_empty() and every at, event in dated {
    networks[at].allows(event.action, described)
      and networks[at].leads_to(event.action, networks[at + 1])
  }
}

// Whether the first `done` events have happened by this time, and the next one hasn't.
pub spec fn is_between(time: Moment, dated: [Event], done: Int) -> Bool {
  (if dated.get(done - 1) is some(last) { last.time <= time })
    and if dated.get(done) is some(next) { time < next.time }
}

// Whether every channel's period at this time holds the setup that it has in the network.
spec fn agree(
  by_station: TimelinesByStation,
  time: Moment,
  network: Network,
  described: Catalog,
) -> Bool {
  every station: Text, channel: Text {
    network.has_setup(station, channel, described, setup_at(by_station, station, channel, time))
  }
}

spec fn last_changed_before(timelines: Timelines, time: Moment) -> Bool {
  every _, timeline in timelines { timeline.last_changed_before(time) }
}

spec fn last_changed_by(timelines: Timelines, time: Moment) -> Bool {
  every _, timeline in timelines { timeline.last_changed_by(time) }
}

spec fn setup_at(
  by_station: TimelinesByStation,
  station: Text,
  channel: Text,
  time: Moment,
) -> Setup? {
  channel_setup_at(try by_station.get(station), channel, time)
}

spec fn channel_setup_at(timelines: Timelines, channel: Text, time: Moment) -> Setup? {
  (try timelines.get(channel)).setup_at(time)
}

pub spec fn lists(periods: [ChannelPeriod], station: Text, channel: Text, period: Period) -> Bool {
  any each in periods {
    each.station == station and each.channel == channel and each.period == period
  }
}

// Replays a log from its first event to its last, and keeps each channel's periods.
import ./catalog { Catalog }
import ./events { Event }
import ./lines { LogFile, Mistakes }
import ./network { Network }
import ./timeline { Period, Timeline }

pub data History {
  catalog: Catalog,
  events: List<Event>,

  // By station, and then by channel.
  timelines: Map<Text, Map<Text, Timeline>>,
}

pub data ChannelPeriod { station: Str, channel: Str, period: read Period }

// The replay stops at the first step that can't have happened, since later ones depend on it.
pub fn read(files: [LogFile]) -> History {
  log = lines.split(files)
  described = catalog.read(log)
  dated = events.read(log, described)

  var network = Network.new(), timelines = Map<Text, Map<Text, Timeline>>()
  for station, _ in described.stations { timelines[station] = Map() }

  // Channels are traced only after all of a moment's events, so that the wiring halfway through a
  // visit never becomes a period.
  for simultaneous in dated.chunks_by(event => event.time) {
    for station in apply_all(edit network, simultaneous, described) {
      trace_channels(edit timelines[station], simultaneous[0].time, network, station, described)
    }
  }

  History { catalog: described, events: dated, timelines }
}

// In order of station, channel and time.
pub fn History.periods(self) -> List<ChannelPeriod> {
  var periods = List<ChannelPeriod>()
  for station, channels in @timelines {
    for channel, timeline in channels {
      for period in timeline.periods { periods.push(ChannelPeriod { station, channel, period }) }
    }
  }

  periods.sort_by(each => (each.station, each.channel))
  periods
}

// Returns the stations whose channels may have changed.
fn apply_all(edit network: Network, simultaneous: [Event], described: Catalog) -> Set<Text> {
  var stations = Set<Text>()
  for event in simultaneous {
    network.apply(event.action, described) catch refusal {
      fail Mistakes { list: [event.place.mistake("{refusal} ({lines.time_text(event.time)})")] }
    }

    match event.action {
      :work(station, _) => stations.add(station)
      :calibrate(link, _) => if network.whereabouts.get(link.serial) is some(station) {
        stations.add(station)
      }
    }
  }

  stations
}

fn trace_channels(
  edit timelines: Map<Text, Timeline>,
  now: Moment,
  network: Network,
  station: Text,
  described: Catalog,
) {
  for channel, _ in network.sites[station].channels {
    if not timelines.has(channel) { timelines[channel] = Timeline.new() }
  }

  for channel, edit timeline in timelines {
    timeline.update(now, network.setup(station, channel, described))
  }
}

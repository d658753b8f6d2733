// The whole observatory at one moment: where each instrument is, and what its gains are.
import ./catalog { Catalog }
import ./chain { Stage }
import ./equipment { Link, Serial }
import ./events { Action, Step }
import ./measures
import ./numbers { Number }
import ./site { Placement, Refusal, Site }
import ./steps
import ./timeline { Setup }

pub type Network {
  pub readonly sites: Map<Text, Site> = Map(),
  pub readonly whereabouts: Map<Serial, Text> = Map(),
  pub readonly calibrated_gains: Map<Link, Number> = Map(),
}
  // An instrument is installed only at the one station that `whereabouts` has for it.
  claim every station, site in @sites {
    every serial in site.installed { @whereabouts.get(serial) == station }
  }

  // And it really is installed there, so a free instrument is never refused as being in use.
  claim every serial, station in @whereabouts {
    @sites.get(station) is some(site) and site.installed.has(serial)
  }

pub fn Network.new() -> Network {
  claim result.is_empty()

  Network {}
}

pub fn Network.apply(edit self, action: Action, catalog: Catalog) {
  claim succeeds == (old self).allows(action, catalog)
  claim if succeeds { (old self).leads_to(action, self) }

  match action {
    :calibrate(link, gain) => @calibrated_gains[link] = gain
    :work(station, step) => @work(station, step, catalog)
  }
}

fn Network.work(edit self, station: Text, step: Step, catalog: Catalog) {
  claim succeeds == (old self).allows(:work(station, step), catalog)
  claim if succeeds { (old self).leads_to(:work(station, step), self) }

  if not @sites.has(station) { @sites[station] = Site.new() }
  if step is :install(incoming) | :swap(_, incoming) { @check_is_free(incoming) }
  @sites[station].work(step, catalog)
  if step is :remove(outgoing) | :swap(outgoing, _) { @whereabouts.swap_remove(outgoing) }
  if step is :install(incoming) | :swap(_, incoming) { @whereabouts[incoming] = station }
}

fn Network.check_is_free(self, serial: Serial) {
  if @whereabouts.get(serial) is some(station) { fail Refusal.already_installed(serial, station) }
}

// The one station whose channels may have changed, if the network has just applied this action.
pub fn Network.station_affected_by(self, action: Action) -> Text? {
  match action {
    :work(station, _) => station
    :calibrate(link, _) => @whereabouts.get(link.serial)
  }
}

// Returns none if the channel isn't being recorded.
pub fn Network.setup(self, station: Text, channel: Text, catalog: Catalog) -> Setup? {
  claim (result is not none) == (@sites.has(station) and @sites[station].channels.has(channel))
  claim if result is some(found) {
    every stage in found.stages { @whereabouts.get(stage.link.serial) == station }
  }

  // The stages are the links on the route to the channel's recorder.
  claim if result is some(found) {
    found.stages.map(stage => stage.link)
      == @sites[station].route_to(@sites[station].channels[channel].link)
  }

  // It has the channel's rate and its sensor's direction and depth, and each stage has its
  // instrument's units and present gain.
  claim @has_setup(station, channel, catalog, result)

  site = try @sites.get(station)
  recording = try site.channels.get(channel)
  stages = site.route_to(recording.link).map(link => @stage(link, catalog))
  if stages[0].kind is not :sensor { return Setup { rate: recording.rate, stages } }

  Link { serial, path } = stages[0].link
  Placement { azimuth, depth } = site.placement_of(serial)
  direction = catalog.model_of(serial).axes.get(path).map(axis => axis.turned(azimuth))
  Setup { rate: recording.rate, stages, direction, depth }
}

fn Network.stage(self, link: Link, catalog: Catalog) -> Stage {
  model = catalog.model_of(link.serial)
  Stage {
    link,
    model: model.name,
    kind: model.kind,
    input_unit: model.input_unit,
    output_unit: model.output_unit,
    gain: @calibrated_gains.get(link) else model.gain,
  }
}

// Whether this is the channel's setup, where none means that it isn't being recorded.
pub spec fn Network.has_setup(
  self,
  station: Text,
  channel: Text,
  catalog: Catalog,
  setup: Setup?,
) -> Bool {
  recording = @site_at(station).channels.get(channel) else return setup is none
  route = @site_at(station).route(recording.link)
  setup is some(found)
    and found.rate == recording.rate
    and found.stages.size == route.size
    and every i, stage in found.stages {
      stage.link == route[i] and is_as_described(stage, catalog, @calibrated_gains.get(stage.link))
    }
    and stands_as(found, route[0], steps.placement(@site_at(station), route[0].serial), catalog)
}

// A channel has the depth of the sensor that its chain starts at, and the direction of that path.
spec fn stands_as(setup: Setup, first: Link, placement: Placement, catalog: Catalog) -> Bool {
  model = catalog.model(first.serial) else return false
  if model.kind is not :sensor {
    return setup.direction is none and setup.depth == measures.zero
  }

  setup.depth == placement.depth
    and if model.axes.get(first.path) is some(axis) {
      setup.direction is some(direction) and direction.is_turned_from(axis, placement.azimuth)
    } else {
      setup.direction is none
    }
}

// A stage has its model's properties, except that a calibration takes the place of the gain.
spec fn is_as_described(stage: Stage, catalog: Catalog, calibration: Number?) -> Bool {
  catalog.model(stage.link.serial) is some(model)
    and stage.model == model.name
    and stage.kind == model.kind
    and stage.input_unit == model.input_unit
    and stage.output_unit == model.output_unit
    and if calibration is some(gain) { stage.gain == gain } else { stage.gain == model.gain }
}

pub spec fn Network.is_empty(self) -> Bool {
  @sites.is_empty() and @whereabouts.is_empty() and @calibrated_gains.is_empty()
}

// A calibration is always allowed. A step has to be possible, and what it brings has to be free.
pub spec fn Network.allows(self, action: Action, catalog: Catalog) -> Bool {
  :work(station, step) = action else return true
  if steps.brought(step) is some(serial) and @whereabouts.has(serial) { return false }
  steps.is_possible(@site_at(station), step, catalog)
}

// Whether the action turns this network into the other, and does nothing more.
pub spec fn Network.leads_to(self, action: Action, after: Network) -> Bool {
  match action {
    :calibrate(link, gain) => {
      identical(after.sites, @sites)
        and identical(after.whereabouts, @whereabouts)
        and every each: Link {
          after.calibrated_gains.get(each)
            == if each == link { gain } else { @calibrated_gains.get(each) }
        }
    }
    :work(station, step) => {
      identical(after.calibrated_gains, @calibrated_gains)
        and steps.leads_to(@site_at(station), step, after.site_at(station))
        and (every other: Text {
          other == station or identical(after.site_at(other), @site_at(other))
        })
        and every serial: Serial {
          after.whereabouts.get(serial) == @station_after(station, step, serial)
        }
    }
  }
}

// Whether the action takes an instrument only from where it is, brings only one that's free, and
// leaves them all where the other network has them.
pub spec fn Network.moves_to(self, action: Action, after: Network) -> Bool {
  :work(station, step) = action else return identical(after.whereabouts, @whereabouts)
  (if steps.taken(step) is some(serial) { @whereabouts.get(serial) == station })
    and (if steps.brought(step) is some(serial) { not @whereabouts.has(serial) })
    and every serial: Serial {
      after.whereabouts.get(serial) == @station_after(station, step, serial)
    }
}

spec fn Network.station_after(self, visited: Text, step: Step, serial: Serial) -> Text? {
  if steps.brought(step) == serial { return visited }
  if steps.taken(step) == serial { return none }
  @whereabouts.get(serial)
}

// A station that was never visited has nothing installed.
pub spec fn Network.site_at(self, station: Text) -> Site { @sites.get(station) else Site.new() }

// No instrument is at two stations at once.
pub proof fn is_in_one_place(network: Network, serial: Serial, here: Text, there: Text) {
  require network.sites.has(here), network.sites.has(there), here != there

  claim not (network.sites[here].installed.has(serial)
    and network.sites[there].installed.has(serial))
}

// Nor do two stations' channels ever have an instrument in common at one moment.
pub proof fn chains_share_nothing(
  network: Network,
  catalog: Catalog,
  here: (Text, Text),
  there: (Text, Text),
  ours: Setup,
  theirs: Setup,
) {
  require here.0 != there.0
  require network.has_setup(here.0, here.1, catalog, ours)
  require network.has_setup(there.0, there.1, catalog, theirs)

  claim every our in ours.stages {
    every their in theirs.stages { our.link.serial != their.link.serial }
  }
}

// A channel has one setup at a time, so `has_setup` leaves nothing about it open.
pub proof fn has_one_setup(
  network: Network,
  catalog: Catalog,
  station: Text,
  channel: Text,
  one: Setup?,
  other: Setup?,
) {
  require network.has_setup(station, channel, catalog, one)
  require network.has_setup(station, channel, catalog, other)

  claim one == other

  if one?.direction is some(ours) and other?.direction is some(theirs) {
    measures.equals_by_value(ours.azimuth, theirs.azimuth)
  }
}

// An event leaves every channel of every other station as it was.
pub proof fn affects_one_station(
  before: Network,
  action: Action,
  after: Network,
  catalog: Catalog,
) {
  require before.leads_to(action, after)

  claim every station: Text, channel: Text, setup: Setup? {
    if after.station_affected_by(action) != station
        and before.has_setup(station, channel, catalog, setup) {
      after.has_setup(station, channel, catalog, setup)
    }
  }
}

pub proof fn moves_are_possible(before: Network, action: Action, after: Network, catalog: Catalog) {
  require before.allows(action, catalog), before.leads_to(action, after)

  claim before.moves_to(action, after)
}

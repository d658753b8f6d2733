// What is installed at one station at one moment, and how it's wired.
part proofs/site

import ./catalog { Catalog }
import ./directions { Azimuth }
import ./equipment { Link, Serial }
import ./events { Placing, Step }
import ./measures { Measure }
import ./numbers { Number }
import ./steps { cable_after, exchanged, is_here_after, recording_after }

// The path of a recorder that a channel's samples come from.
pub data Recording { link: Link, rate: Number }

// How a sensor stands. Its depth is in meters below ground.
pub data Placement { azimuth: Azimuth = measures.zero, depth: Measure = measures.zero }

pub type Site {
  pub readonly installed: Set<Serial> = Set(),

  // For each input with a cable in it, the output at the cable's other end. An output can feed
  // several inputs.
  pub readonly cables: Map<Link, Link> = Map(),
  pub readonly channels: Map<Text, Recording> = Map(),

  // An instrument with no entry stands as it was installed.
  pub readonly placements: Map<Serial, Placement> = Map(),

  // An order of the links in which every cable leads forward. See `rank`.
  order: ProofOnly<List<Link>> = proof_only([]),
}
  // No cable or channel is attached to an instrument that isn't here.
  claim every target, source in @cables {
    @installed.has(target.serial) and @installed.has(source.serial)
  }

  claim every _, recording in @channels { @installed.has(recording.link.serial) }

  // Only what's here has a placement, so an instrument that's installed again starts afresh.
  claim every serial, _ in @placements { @installed.has(serial) }

  // The cables never form a loop.
  claim every target, source in @cables { rank(@order, source) < rank(@order, target) }

// Why a step can't have happened as the log says.
pub type Refusal =
  | not_here(Serial)
  | already_installed(Serial, station: Text)
  | no_such_path(Link)
  | input_taken(target: Link, source: Link)
  | cable_loop(source: Link, target: Link)
  | no_cable(source: Link, target: Link)
  | already_recording(channel: Text)
  | not_recording(channel: Text)

pub fn Site.new() -> Site {
  claim result.installed.is_empty() and result.cables.is_empty() and result.channels.is_empty()

  Site {}
}

pub fn Site.work(edit self, step: Step, catalog: Catalog) {
  proved require if steps.brought(step) is some(serial) { not @installed.has(serial) }

  // A step is accepted exactly if it's possible, and then does what it means and nothing more.
  claim succeeds == steps.is_possible(old self, step, catalog)
  claim if succeeds { steps.leads_to(old self, step, self) }
  claim if fails { identical(self, old self) }

  match step {
    :install(serial) => @install(serial)
    :remove(serial) => @remove(serial)
    :swap(outgoing, incoming) => @swap(outgoing, incoming, catalog.model_of(incoming).paths)
    :place(serial, placing) => @place(serial, placing)
    :plug(source, target) => @plug(source, target)
    :unplug(source, target) => @unplug(source, target)
    :record(channel, recording) => @record(channel, recording)
    :stop(channel) => @stop(channel)
  }
}

fn Site.install(edit self, serial: Serial) { @installed.add(serial) }

// Its cables go with it, and so do the channels that it records.
fn Site.remove(edit self, serial: Serial) {
  @check_is_here(serial)
  @cables.retain((target, source) => target.serial != serial and source.serial != serial)
  @channels.retain((_, recording) => recording.link.serial != serial)
  @placements.swap_remove(serial)
  @installed.swap_remove(serial)
}

// The incoming instrument, which has these paths, takes over each cable and channel by its path,
// and stands as the outgoing one did.
fn Site.swap(edit self, outgoing: Serial, incoming: Serial, paths: [Text]) {
  proved require not @installed.has(incoming)

  claim succeeds == ((old @installed).has(outgoing) and (old self).uses_only(outgoing, paths))
  claim if succeeds { steps.leads_to(old self, :swap(outgoing, incoming), self) }
  claim if fails { identical(self, old self) }

  spec step = Step.swap(outgoing, incoming)
  var swapped = Site.new()
  @check_is_here(outgoing)
  for serial in @installed {
    invariant swapped.cables.is_empty() and swapped.channels.is_empty()
    invariant every each: Serial {
      swapped.installed.has(each)
        == if each == incoming {
          not _rest.has(outgoing)
        } else {
          each != outgoing and @installed.has(each) and not _rest.has(each)
        }
    }

    swapped.install(if serial == outgoing { incoming } else { serial })
  }

  for target, source in @cables {
    invariant swapped.channels.is_empty()
    invariant every each: Serial {
      swapped.installed.has(each) == is_here_after(self, step, each)
    }

    invariant every input: Link {
      was = exchanged(input, outgoing, incoming)
      swapped.cables.get(input)
        == if @cables.get(was) is some(output) and not _rest.has(was) {
          exchanged(output, outgoing, incoming)
        } else {
          none
        }
    }

    invariant every input, output in @cables {
      _rest.has(input)
        or ((input.serial != outgoing or paths.has(input.path))
          and (output.serial != outgoing or paths.has(output.path)))
    }

    proof exchange_keeps_order(
      self,
      swapped,
      outgoing,
      incoming,
      exchanged(source, outgoing, incoming),
    )
    swapped.plug(
      successor(source, outgoing, incoming, paths),
      successor(target, outgoing, incoming, paths),
    )
  }

  for channel, recording in @channels {
    invariant every each: Serial {
      swapped.installed.has(each) == is_here_after(self, step, each)
    }

    invariant every input: Link { swapped.cables.get(input) == cable_after(self, step, input) }

    invariant every name: Text {
      swapped.channels.get(name)
        == if _rest.has(name) { none } else { recording_after(self, step, name) }
    }

    invariant every name, each in @channels {
      _rest.has(name) or each.link.serial != outgoing or paths.has(each.link.path)
    }

    link = successor(recording.link, outgoing, incoming, paths)
    swapped.record(channel, Recording { ..recording, link })
  }

  var placements = @placements
  if placements.swap_remove(outgoing) is some(placement) { placements[incoming] = placement }
  self = Site { ..swapped, placements }
}

fn successor(link: Link, outgoing: Serial, incoming: Serial, paths: [Text]) -> Link {
  if link.serial != outgoing { return link }
  next = Link { serial: incoming, path: link.path }
  if not paths.has(link.path) { fail Refusal.no_such_path(next) }
  next
}

fn Site.place(edit self, serial: Serial, placing: Placing) {
  @check_is_here(serial)
  edit placement = @placements.get_or_insert(serial, Placement {})
  if placing.azimuth is some(azimuth) { placement.azimuth = azimuth }
  if placing.depth is some(depth) { placement.depth = depth }
}

pub fn Site.placement_of(self, serial: Serial) -> Placement {
  @placements.get(serial) else Placement {}
}

fn Site.plug(edit self, source: Link, target: Link) {
  @check_is_here(source.serial)
  @check_is_here(target.serial)
  if @cables.get(target) is some(other) { fail Refusal.input_taken(target, other) }
  route = @route_to(source)
  if route.has(target) { fail Refusal.cable_loop(source, target) }
  proof moves_to_front(route, @order)
  @cables[target] = source
  @order = proof_only(route + @order)
}

fn Site.unplug(edit self, source: Link, target: Link) {
  if @cables.get(target) != source { fail Refusal.no_cable(source, target) }
  @cables.swap_remove(target)
}

fn Site.record(edit self, channel: Str, recording: Recording) {
  @check_is_here(recording.link.serial)
  if @channels.has(channel) { fail Refusal.already_recording(channel) }
  @channels[channel] = recording
}

fn Site.stop(edit self, channel: Str) {
  if @channels.swap_remove(channel) is none { fail Refusal.not_recording(channel) }
}

// Lists the links that a signal passes through, up to and including `last`.
pub fn Site.route_to(self, last: Link) -> List<Link> {
  claim terminates
  claim result == @route(last)

  // The route follows the cables, and goes back as far as they do.
  claim result.size > 0 and result[result.size - 1] == last and not @cables.has(result[0])
  claim every i in 1..result.size { @cables.get(result[i]) == result[i - 1] }

  // It passes through no link twice, so no gain can count twice.
  claim every later in 0..result.size {
    every earlier in 0..later { rank(@order, result[earlier]) < rank(@order, result[later]) }
  }

  // It never leaves the station.
  claim if @installed.has(last.serial) {
    every link in result { @installed.has(link.serial) }
  }

  var route: List<Link> = [last]
  while @cables.get(route[route.size - 1]) is some(source) {
    invariant every i in 1..route.size { @cables.get(route[i - 1]) == route[i] }
    invariant @route(last) == @route(route[route.size - 1]) + route[..route.size - 1].reversed()
    decreases rank(@order, route[route.size - 1])

    route.push(source)
  }

  route.reversed()
}

// The links that lead to `last`, and then that link itself.
pub spec fn Site.route(self, last: Link) -> [Link] {
  decreases rank(@order, last)
  claim result.size > 0
  claim if @installed.has(last.serial) {
    every link in result { @installed.has(link.serial) }
  }

  source = @cables.get(last) else return [last]
  @route(source) + [last]
}

// Whether all of this instrument's cables and channels are on these paths.
pub spec fn Site.uses_only(self, serial: Serial, paths: [Text]) -> Bool {
  (every target, source in @cables {
    (target.serial != serial or paths.has(target.path))
      and (source.serial != serial or paths.has(source.path))
  })
    and every _, recording in @channels {
      recording.link.serial != serial or paths.has(recording.link.path)
    }
}

// Where a link first appears in the order. One that doesn't appear comes after all that do.
spec fn rank(order: [Link], link: Link) -> Int { order.find(link) else order.size }

fn Site.check_is_here(self, serial: Serial) {
  if not @installed.has(serial) { fail Refusal.not_here(serial) }
}

pub Refusal is Shown {
  fn text(self) -> Text {
    match self {
      :not_here(serial) => "{serial} isn't installed at this station"
      :already_installed(serial, station) => "{serial} is still installed at {station}"
      :no_such_path(link) => "{link.serial} has no path {link.path} to take over"
      :input_taken(target, source) => "{source} is already plugged into {target}"
      :cable_loop(source, target) => "plugging {source} into {target} would make a loop"
      :no_cable(source, target) => "{source} isn't plugged into {target}"
      :already_recording(channel) => "{channel} is already being recorded, so stop it first"
      :not_recording(channel) => "{channel} isn't being recorded"
    }
  }
}

// What each step of a visit means, as README.md gives it. Only claims use these definitions, and
// they share no code with the steps themselves.
import ./catalog { Catalog }
import ./equipment { Link, Serial }
import ./events { Step }
import ./measures
import ./site { Placement, Recording, Site }

// Whether the step can be taken at this station, if the instrument that it brings is free.
pub spec fn is_possible(site: Site, step: Step, catalog: Catalog) -> Bool {
  match step {
    :install(_) => true
    :remove(serial) | :place(serial, _) => site.installed.has(serial)
    :swap(outgoing, incoming) => {
      site.installed.has(outgoing) and site.uses_only(outgoing, catalog.paths(incoming))
    }
    :plug(source, target) => {
      site.installed.has(source.serial)
        and site.installed.has(target.serial)
        and not site.cables.has(target)
        and not site.route(source).has(target)
    }
    :unplug(source, target) => site.cables.get(target) == source
    :record(channel, recording) => {
      site.installed.has(recording.link.serial) and not site.channels.has(channel)
    }
    :stop(channel) => site.channels.has(channel)
  }
}

// Whether the step turns the first site into the second, and does nothing more.
pub spec fn leads_to(before: Site, step: Step, after: Site) -> Bool {
  (every serial: Serial {
    after.installed.has(serial) == is_here_after(before, step, serial)
  })
    and (every input: Link { after.cables.get(input) == cable_after(before, step, input) })
    and (every serial: Serial {
      placement(after, serial) == placement_after(before, step, serial)
    })
    and every channel: Text {
      after.channels.get(channel) == recording_after(before, step, channel)
    }
}

// The instrument that a step brings to its station.
pub spec fn brought(step: Step) -> Serial? {
  if step is :install(serial) | :swap(_, serial) { serial } else { none }
}

// The instrument that a step takes away.
pub spec fn taken(step: Step) -> Serial? {
  if step is :remove(serial) | :swap(serial, _) { serial } else { none }
}

pub spec fn is_here_after(site: Site, step: Step, serial: Serial) -> Bool {
  brought(step) == serial or (site.installed.has(serial) and taken(step) != serial)
}

// The output that's plugged into this input after the step.
pub spec fn cable_after(site: Site, step: Step, input: Link) -> Link? {
  cable = site.cables.get(input)
  match step {
    :plug(source, target) if target == input => source
    :unplug(_, target) if target == input => none
    :remove(serial) if input.serial == serial or cable?.serial == serial => none
    :swap(outgoing, incoming) => {
      source = try site.cables.get(exchanged(input, outgoing, incoming))
      exchanged(source, outgoing, incoming)
    }
    else => cable
  }
}

pub spec fn recording_after(site: Site, step: Step, channel: Text) -> Recording? {
  recording = site.channels.get(channel)
  match step {
    :record(started, new_recording) if started == channel => new_recording
    :stop(stopped) if stopped == channel => none
    :remove(serial) if recording?.link.serial == serial => none
    :swap(outgoing, incoming) => {
      Recording { link, rate } = try recording
      Recording { link: exchanged(link, outgoing, incoming), rate }
    }
    else => recording
  }
}

// How an instrument stands at this site.
pub spec fn placement(site: Site, serial: Serial) -> Placement {
  site.placements.get(serial) else as_installed()
}

pub spec fn placement_after(site: Site, step: Step, serial: Serial) -> Placement {
  was = placement(site, serial)
  match step {
    :install(installed) if installed == serial => as_installed()
    :place(placed, placing) if placed == serial => {
      Placement { azimuth: placing.azimuth else was.azimuth, depth: placing.depth else was.depth }
    }
    :swap(outgoing, incoming) if incoming == serial => placement(site, outgoing)
    else => if taken(step) == serial { as_installed() } else { was }
  }
}

spec fn as_installed() -> Placement { Placement { azimuth: measures.zero, depth: measures.zero } }

// The same path of the other instrument, if the link belongs to one of the two.
pub spec fn exchanged(link: Link, one: Serial, other: Serial) -> Link {
  if link.serial == one { return Link { serial: other, path: link.path } }
  if link.serial == other { return Link { serial: one, path: link.path } }
  link
}

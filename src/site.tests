fn link(serial: Str) -> Link { Link { serial, path: "1" } }

fn recording(serial: Str) -> Recording {
  Recording { link: link(serial), rate: Number { digits: 1, exponent: 2 } }
}

// S feeds A, which feeds R, which records EHZ. B isn't plugged in.
fn wired_site() -> Site {
  var site = Site.new()
  for serial in ["S", "A", "B", "R"] { site.install(serial) }
  site.plug(link("S"), link("A"))
  site.plug(link("A"), link("R"))
  site.record("EHZ", recording("R"))
  site
}

test "a route runs from the start of the cables to the given link" {
  var site = wired_site()
  site.plug(link("S"), link("B"))
  expect site.route_to(link("R")) == [link("S"), link("A"), link("R")]
  expect site.route_to(link("B")) == [link("S"), link("B")]

  site.unplug(link("S"), link("A"))
  expect site.route_to(link("R")) == [link("A"), link("R")]
}

test "an instrument's cables and channels are removed with it" {
  var site = wired_site()
  site.remove("A")
  expect site.cables.is_empty() and site.channels.has("EHZ")

  site.remove("R")
  expect site.channels.is_empty()
}

test "a swap hands over cables and channels" {
  var site = wired_site()
  site.swap("A", "A2", ["1", "2"])
  site.swap("R", "R2", ["1"])
  expect site.installed == Set.of(["S", "A2", "B", "R2"])
  expect site.route_to(site.channels["EHZ"].link) == [link("S"), link("A2"), link("R2")]
}

test "a swap needs each path that's in use, and no others" {
  var site = wired_site()
  expect site.swap(each("S", "A", "R"), "X", ["Z"]) fails :no_such_path(_)
  expect site.swap("Y", "X", ["1"]) fails :not_here("Y")
  site.swap("B", "X", ["Z"])
}

test "impossible wiring is refused" {
  var site = wired_site()
  expect site.plug(link("X"), link("B")) fails :not_here("X")
  expect site.plug(link("S"), link("X")) fails :not_here("X")
  expect site.plug(link("B"), link("R")) fails :input_taken(_, _)
  expect site.plug(link("B"), link("B")) fails :cable_loop(_, _)
  expect site.plug(link("R"), link("S")) fails :cable_loop(_, _)
  expect site.unplug(link("S"), link("R")) fails :no_cable(_, _)
  expect site.remove("X") fails :not_here("X")

  before = wired_site()
  expect site.installed == before.installed
  expect site.cables == before.cables and site.channels == before.channels
}

test "a channel is started and stopped in turn" {
  var site = wired_site()
  expect site.record("EHZ", recording("R")) fails :already_recording("EHZ")
  expect site.record("EHN", recording("X")) fails :not_here("X")

  site.stop("EHZ")
  expect site.stop("EHZ") fails :not_recording("EHZ")
}

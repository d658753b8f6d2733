import ./helpers { described_log }
import ./lines

fn replayed(text: Str) -> (Network, Catalog) {
  log = lines.split(described_log(text))
  described = catalog.read(log)
  var network = Network.new()
  for event in events.read(log, described) { network.apply(event.action, described) }
  (network, described)
}

// Returns the stages of EAST's channel HHZ at the end of the log.
fn stages_after(text: Str) -> Text {
  (network, described) = replayed(text)
  setup = network.setup("EAST", "HHZ", described) else return "not recorded"
  setup.stages.map(stage => "{stage.link}={stage.gain}").join(" ")
}

const opening = """
  visit 2024-01-01 EAST
    install T1 R1
    plug T1:Z R1:1
    record HHZ R1:1 rate=100
  """

test "a stage has its path's latest calibration, or else its model's gain" {
  expect stages_after(opening) == "T1:Z=200 R1:1=1000"
  expect stages_after("""
    {opening}
    calibration 2023-06-01 T1:Z gain=199
    calibration 2023-01-01 T1:Z gain=198
    calibration 2023-06-01 R1:2 gain=1001
    """)
    == "T1:Z=199 R1:1=1000"
}

test "an instrument has to be removed before it's installed again" {
  step = each("install T1", "install S1\nswap S1 T1")
  expect stages_after(
    "{opening}\nvisit 2024-02-01 {each("EAST", "WEST")}\n{step}"
  ) fails Refusal.already_installed("T1", "EAST")
}

test "an instrument that was removed or swapped out can go elsewhere" {
  move = "visit 2024-02-01 WEST\ninstall T1"
  expect stages_after("{opening}\nswap T1 S1\n{move}") == "S1:Z=100 R1:1=1000"
  expect stages_after("{opening}\nremove T1\n{move}") == "R1:1=1000"
}

test "a visit can't touch another station's instruments" {
  step = each("remove T1", "swap T1 S1", "place T1 depth=1", "install R2\nplug T1:N R2:1")
  expect stages_after("{opening}\nvisit 2024-02-01 WEST\n{step}") fails Refusal.not_here("T1")
}

test "a sensor stands as it was last placed, or as the one that it replaced did" {
  (steps, serial, expected) = each(
    ("", "T1", "12 3"),
    ("place T1 azimuth=0", "T1", "0 3"),
    ("place T1 depth=-1.5", "T1", "12 -1.5"),
    ("swap R1 R2", "T1", "12 3"),
    ("install S1", "S1", "0 0"),
    ("swap T1 S1", "S1", "12 3"),
    ("swap T1 M1\nswap M1 T1", "T1", "12 3"),
    ("swap T1 S1\ninstall T1", "T1", "0 0"),
    ("remove T1\ninstall T1", "T1", "0 0"),
    ("install S1\nremove T1\nswap S1 T1", "T1", "0 0"),
  )
  (network, _) = replayed("{opening}\nplace T1 azimuth=12 depth=3\n{steps}")
  placement = network.sites["EAST"].placement_of(serial)
  expect "{placement.azimuth} {placement.depth}" == expected
}

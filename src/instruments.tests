import ./helpers { described_log }

fn history_of(serial: Serial) -> Text {
  found = history.read(described_log("""
    visit 2024-01-01 WEST note="First visit"
      install S1 R1
      plug S1 R1:1
      record EHZ R1:1 rate=100
    visit 2024-02-01 WEST note=Ash
      swap S1 S2
    calibration 2024-02-10 S1 gain=98.5 note="Shake table"
    visit 2024-03-01 EAST
      install S1 R2
      plug S1 R2:2
      record SHZ R2:2 rate=50
    visit 2024-04-01 WEST
      remove S2
      install T1
      place T1 azimuth=12.50 depth=0
    visit 2024-05-01 WEST note=Rockfall
      place T1 azimuth=12.5
      place T1 depth=-2
    """))
  records(found)[serial].text(serial, found.catalog.model_of(serial))
}

test "a history follows an instrument from station to station" {
  expect history_of("S1") == """
    Serial        S1
    Model         ONE (sensor)
    Nominal gain  100 V per m/s
    Station       EAST

    Events:
    Time                  Event                              Note
    2024-01-01T00:00:00Z  installed at WEST                  First visit
    2024-02-01T00:00:00Z  removed from WEST, replaced by S2  Ash
    2024-02-10T00:00:00Z  path Z calibrated, gain 98.5       Shake table
    2024-03-01T00:00:00Z  installed at EAST

    Channel periods:
    Start                 End                   Station  Channel  Path  Gain
    2024-01-01T00:00:00Z  2024-02-01T00:00:00Z  WEST     EHZ      Z     100
    2024-03-01T00:00:00Z  ongoing               EAST     SHZ      Z     98.5

    """
}

test "a history shows what an instrument replaced, and its removal" {
  written = history_of("S2")
  expect written.contains("2024-02-01T00:00:00Z  installed at WEST, replacing S1  Ash\n")
  expect written.contains("2024-04-01T00:00:00Z  removed from WEST\n")
  expect written.contains("Station       not installed\n")
}

test "a history lists each placing, with the values that were given" {
  expect history_of("T1").contains("""
    2024-04-01T00:00:00Z  placed at WEST, azimuth 12.5, depth 0
    2024-05-01T00:00:00Z  placed at WEST, azimuth 12.5           Rockfall
    2024-05-01T00:00:00Z  placed at WEST, depth -2               Rockfall

    """)
}

test "an unused instrument has a history too" {
  expect history_of("A1").ends_with("not installed\n\nEvents: none\n\nChannel periods: none\n")
}

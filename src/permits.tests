import ./setup { Setup }

// The names of the switches that a permit at Work locks, or none if it isn't issued.
fn locks_on(runs: Str) -> Text? {
  setup = Setup("bar W\nsource Grid to W\n{runs}\npermit P at Work")
  permit = try issue(setup.starting_board(), 0, setup.wiring.work_areas[0])
  permit.locks.map(lock => setup.sheet.equipment[lock.switch].name).join(" ")
}

const cut_off = "string A from W\nbreaker Q open\nturbine Work\n"

test "a permit needs a grounded work area, and not just a dead one" {
  expect locks_on("string A from W\nturbine Work") is none
  expect locks_on(cut_off + "ground G") is none
  expect locks_on(cut_off + "transformer T\nground G closed") is none
  expect locks_on(cut_off + "ground G closed") == "Q G"
}

test "the zone goes on through closed switches and transformers, and stops at an open one" {
  beyond = "ground G1 closed\nswitch S1\nground G2\ntransformer T\nground G3 closed\n"
    + "switch S2 open\nground G4 closed\nswitch S3 open"
  expect locks_on(cut_off + beyond) == "Q G1 G3 S2"
}

test "a permit locks the breaker or switch that it names, in either position, and nothing else new" {
  ring = "string A from W\nbreaker Q open\nground G closed\nstring B from W\nbreaker QB open\n"
    + "link A to B\nswitch L\nlink A to B\n"
  expect locks_on(ring + "{each("breaker", "switch")} Work {each("open", "closed")}")
    == "Q G QB Work"
  expect locks_on(ring + each("ground Work open", "transformer Work")) == "Q G QB"
}

test "an open switch with both sides in the zone isn't locked" {
  ring = "ground G closed\nstring B from W\nbreaker QB open\n"
    + "link A to B\nswitch L1\nlink A to B\nswitch L2 open"
  expect locks_on(cut_off + ring) == "Q G QB"
}

import ./samples { at_sea }

fn Ship.perform(edit self, operation: Operation) -> Mix { @apply(operation, :current) }

// Tank A holds 600 kg of coastal water and 300 kg of fresh. Tank B is empty.
fn loaded_ship() -> Ship {
  var ship = Ship.new()
  _ = ship.perform(:add_tank("A", 1000))
  _ = ship.perform(:add_tank("B", 500))
  _ = ship.perform(:uptake("A", 600, :coastal, "Santos"))
  _ = ship.perform(:uptake("A", 300, :generator, "Santos"))
  ship
}

test "a transfer carries the mix across, and leaves the remainders in the source" {
  var ship = loaded_ship()
  expect ship.perform(:transfer("A", "B", 100)) == Mix { coastal: 66, fresh: 33 }
  expect ship.tank("A").contents == Mix { coastal: 534, fresh: 267 }
  expect ship.tank("B").contents == Mix { coastal: 66, fresh: 33 }
}

test "an exchange replaces part or all of the water, and keeps the level" {
  var ship = loaded_ship()
  expect ship.perform(:exchange("A", 450, at_sea, 4000)) == Mix { coastal: 300, fresh: 150 }
  expect ship.tank("A").contents == Mix { coastal: 300, exchanged: 450, fresh: 150 }
  _ = ship.perform(:exchange("A", none, at_sea, 4000))
  expect ship.tank("A").contents == Mix { exchanged: 900 }
}

test "an exchange in less than 200 m replaces the same water, and takes in coastal water" {
  var ship = loaded_ship()
  depth = each(1, 199)
  _ = ship.perform(:exchange("A", 450, at_sea, 200))
  expect ship.perform(:exchange("A", 100, at_sea, depth))
    == Mix { coastal: 33, exchanged: 50, fresh: 16 }
  expect ship.tank("A").contents == Mix { coastal: 366, exchanged: 400, fresh: 134 }
  _ = ship.perform(:exchange("A", none, at_sea, depth))
  expect ship.tank("A").contents == Mix { coastal: 900 }
}

test "an earlier build's exchange takes in exchanged water at any depth" {
  var ship = loaded_ship()
  _ = ship.apply(:exchange("A", none, at_sea, each(1, 199, 200)), :earlier)
  expect ship.tank("A").contents == Mix { exchanged: 900 }
}

test "a discharge releases what was planned" {
  var ship = loaded_ship()
  expect ship.plan_discharge("A", 100) == Mix { coastal: 67, fresh: 33 }
  expect ship.perform(:discharge("A", 100, "Hull")) == Mix { coastal: 67, fresh: 33 }
  expect ship.tank("A").contents == Mix { coastal: 533, fresh: 267 }
}

test "a tank can be filled to the brim, and emptied" {
  var ship = loaded_ship()
  _ = ship.perform(:uptake("A", 100, :coastal, "Santos"))
  expect ship.tank("A").room() == 0
  _ = ship.perform(:discharge("A", 1000, "Hull"))
  expect ship.tank("A").contents == Mix {}
}

test "each refusal gives its reason, and changes nothing" {
  var ship = loaded_ship()
  expect ship.perform(:add_tank("A", 5)) fails :duplicate_tank("A")
  expect ship.perform(:uptake("C", 1, :coastal, "Santos")) fails :unknown_tank("C")
  expect ship.perform(:uptake("A", 101, :coastal, "Santos")) fails :too_little_room("A", 100)
  expect ship.perform(:transfer("A", "A", 1)) fails :same_tank("A")
  expect ship.perform(:transfer("A", "C", 1)) fails :unknown_tank("C")
  expect ship.perform(:transfer("A", "B", 501)) fails :too_little_room("B", 500)
  expect ship.perform(:transfer("B", "A", 1)) fails :too_little_water("B", 0)
  expect ship.perform(:exchange("B", none, at_sea, 4000)) fails :empty_tank("B")
  expect ship.perform(:exchange("A", 901, at_sea, 4000)) fails :too_little_water("A", 900)
  expect ship.perform(:discharge("A", 901, "Hull")) fails :too_little_water("A", 900)
  expect ship == loaded_ship()
}

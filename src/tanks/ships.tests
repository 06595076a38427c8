import ./operations { Position }

const at_sea = Position { latitude: 47.5, longitude: -20.25 }

// Tank A holds 600 kg of coastal water and 300 kg of fresh. Tank B is empty.
fn loaded_ship() -> Ship {
  var ship = Ship.new()
  _ = ship.apply(:add_tank("A", 1000))
  _ = ship.apply(:add_tank("B", 500))
  _ = ship.apply(:uptake("A", 600, :coastal, "Santos"))
  _ = ship.apply(:uptake("A", 300, :generator, "Santos"))
  ship
}

test "a transfer carries the mix across, and leaves the remainders in the source" {
  var ship = loaded_ship()
  expect ship.apply(:transfer("A", "B", 100)) == Mix { coastal: 66, fresh: 33 }
  expect ship.tank("A").contents == Mix { coastal: 534, fresh: 267 }
  expect ship.tank("B").contents == Mix { coastal: 66, fresh: 33 }
}

test "an exchange replaces part or all of the water, and keeps the level" {
  var ship = loaded_ship()
  expect ship.apply(:exchange("A", 450, at_sea, 4000)) == Mix { coastal: 300, fresh: 150 }
  expect ship.tank("A").contents == Mix { coastal: 300, exchanged: 450, fresh: 150 }
  _ = ship.apply(:exchange("A", none, at_sea, 4000))
  expect ship.tank("A").contents == Mix { exchanged: 900 }
}

test "an exchange in less than 200 m replaces the same water, and takes in coastal water" {
  var ship = loaded_ship()
  depth = each(1, 199)
  _ = ship.apply(:exchange("A", 450, at_sea, 200))
  expect ship.apply(:exchange("A", 100, at_sea, depth))
    == Mix { coastal: 33, exchanged: 50, fresh: 16 }
  expect ship.tank("A").contents == Mix { coastal: 366, exchanged: 400, fresh: 134 }
  _ = ship.apply(:exchange("A", none, at_sea, depth))
  expect ship.tank("A").contents == Mix { coastal: 900 }
}

test "a discharge releases what was planned" {
  var ship = loaded_ship()
  expect ship.plan_discharge("A", 100) == Mix { coastal: 67, fresh: 33 }
  expect ship.apply(:discharge("A", 100, "Hull")) == Mix { coastal: 67, fresh: 33 }
  expect ship.tank("A").contents == Mix { coastal: 533, fresh: 267 }
}

test "a tank can be filled to the brim, and emptied" {
  var ship = loaded_ship()
  _ = ship.apply(:uptake("A", 100, :coastal, "Santos"))
  expect ship.tank("A").room() == 0
  _ = ship.apply(:discharge("A", 1000, "Hull"))
  expect ship.tank("A").contents == Mix {}
}

test "each refusal gives its reason, and changes nothing" {
  var ship = loaded_ship()
  expect ship.apply(:add_tank("A", 5)) fails :duplicate_tank("A")
  expect ship.apply(:uptake("C", 1, :coastal, "Santos")) fails :unknown_tank("C")
  expect ship.apply(:uptake("A", 101, :coastal, "Santos")) fails :too_little_room("A", 100)
  expect ship.apply(:transfer("A", "A", 1)) fails :same_tank("A")
  expect ship.apply(:transfer("A", "C", 1)) fails :unknown_tank("C")
  expect ship.apply(:transfer("A", "B", 501)) fails :too_little_room("B", 500)
  expect ship.apply(:transfer("B", "A", 1)) fails :too_little_water("B", 0)
  expect ship.apply(:exchange("B", none, at_sea, 4000)) fails :empty_tank("B")
  expect ship.apply(:exchange("A", 901, at_sea, 4000)) fails :too_little_water("A", 900)
  expect ship.apply(:discharge("A", 901, "Hull")) fails :too_little_water("A", 900)
  expect ship == loaded_ship()
}

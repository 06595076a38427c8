// A ship's tanks, and the rules by which each operation changes them.
pub module

import bytes { Bytes }
import ./builds { Build }
import ./operations { Amount, Name, Operation, Supply }
import ./water { Kg, Mix, is_part_of, is_share_of }

pub type Tank { pub readonly capacity: Amount, pub readonly contents: Mix = Mix {} }
  // A Kg can't be negative, so this keeps every tank between empty and full.
  claim @contents.coastal + @contents.exchanged + @contents.fresh <= @capacity

pub Tank is Bytes

pub fn Tank.level(self) -> Kg { @contents.total() }

pub fn Tank.room(self) -> Kg { @capacity - @level() }

fn Tank.holding(self, contents: Mix) -> Tank {
  proved require contents.total() <= @capacity

  Tank { capacity: @capacity, contents }
}

// The tanks are in the order that they were added.
pub type Ship { pub readonly tanks: Map<Name, Tank> = Map() }

pub Ship is Bytes

pub fn Ship.new() -> Ship { Ship {} }

// The same tanks, as they were when they were added.
internal fn Ship.emptied(self) -> Ship {
  var ship = Ship.new()
  for name, tank in @tanks { ship.tanks[name] = Tank { capacity: tank.capacity } }
  ship
}

// If a struck operation added a tank, takes that away. If the one that's recorded instead adds it
// again, the tank keeps its place, and is empty with its new capacity.
internal fn Ship.refit(edit self, struck: Operation, instead: Operation) {
  :add_tank(name, _) = struck else return
  if instead is :add_tank(_, capacity) {
    @tanks[name] = Tank { capacity }
  } else {
    @tanks.retain((other, _) => other != name)
  }
}

// Gives a tank the contents that were worked out for it. Returns false if it can't hold them.
internal fn Ship.set_contents(edit self, name: Name, contents: Mix) -> Bool {
  tank = @tanks.get(name) else return false
  if contents.total() > tank.capacity { return false }
  @tanks[name] = tank.holding(contents)
  true
}

// Why the tanks can't do an operation.
pub type Impossible =
  | unknown_tank(Name)
  | duplicate_tank(Name)
  | same_tank(Name)
  | empty_tank(Name)
  | too_little_water(tank: Name, level: Kg)
  | too_little_room(tank: Name, room: Kg)

pub fn Ship.tank(self, name: Name) -> Tank fails Impossible {
  @tanks.get(name) else fail Impossible.unknown_tank(name)
}

fn Ship.tank_with_water(self, name: Name, amount: Amount) -> Tank {
  tank = @tank(name)
  if amount > tank.level() { fail Impossible.too_little_water(name, tank.level()) }
  tank
}

fn Ship.tank_with_room(self, name: Name, amount: Amount) -> Tank {
  tank = @tank(name)
  if amount > tank.room() { fail Impossible.too_little_room(name, tank.room()) }
  tank
}

// Carries out the operation, and returns the water that it took up, moved or put overboard.
// It follows the rules of the build that made the entry.
pub fn Ship.apply(edit self, operation: Operation, build: Build) -> Mix fails Impossible {
  claim if fails { identical(self, old self) }

  claim if succeeds { accounts_for(old self, self, operation, build, result) }

  // Coastal water can't go missing, or pass as exchanged, without an entry that says so.
  claim if operation is not :exchange(_, _, _, _) {
    exchanged_aboard(self) <= exchanged_aboard(old self)
      and (operation is :discharge(_, _, _) or coastal_aboard(self) >= coastal_aboard(old self))
  }

  // An exchange keeps the tank's level, and in shallow water it never leaves the tank any cleaner.
  claim if operation is :exchange(name, _, _, depth) and (old @tanks).get(name) is some(before) {
    @tanks.get(name) is some(after)
      and after.contents.total() == before.contents.total()
      and if build is :current and depth < 200 {
        after.contents.coastal >= before.contents.coastal
          and after.contents.exchanged <= before.contents.exchanged
      }
  }

  // Only the tanks that it names can change.
  claim every name: Name {
    operation.tanks().has(name) or @tanks.get(name) == (old @tanks).get(name)
  }

  match operation {
    :add_tank(tank, capacity) => {
      @add_tank(tank, capacity)
      Mix {}
    }
    :uptake(tank, amount, supply, _) => @take_up(tank, amount, supply)
    :transfer(source, destination, amount) => @transfer(source, destination, amount)
    :exchange(tank, amount, _, _) =>
      @exchange(tank, amount, is_shallow: build is :current and operation.is_shallow_exchange())
    :discharge(tank, amount, _) => @discharge(tank, amount)
    :strike => Mix {}
  }
}

// A different mix rounds differently, so an entry that was possible can come to lack this much
// water or room when the book is worked out again.
const max_cut = 10

// Carries out an operation that's already in the book, with its amount cut to fit if need be.
internal fn Ship.apply_again(edit self, operation: Operation, build: Build) -> Mix
    fails Impossible {
  claim if fails { identical(self, old self) }

  // It's impossible just when it lacks more than 10 kg, and otherwise it's cut by what it lacks.
  claim match operation {
    :uptake(name, amount, _, _) => succeeds == has_room(old self, name, amount - 10)
      and if succeeds { result.total() == min(amount, (old self).tank(name).room()) }
    :discharge(name, amount, _) => succeeds == has_water(old self, name, amount - 10)
      and if succeeds { result.total() == min(amount, (old self).tank(name).level()) }
    :exchange(name, some(amount), _, _) => succeeds == has_water(old self, name, amount - 10)
    :exchange(name, none, _, _) => succeeds == has_water(old self, name, 1)
    :transfer(source, destination, amount) =>
      source == destination or succeeds == can_transfer(old self, source, destination, amount - 10)
    :add_tank(_, _) | :strike => true
  }

  // A share is also rounded down, by up to 2 kg.
  claim if succeeds and operation is :transfer(_, _, amount) | :exchange(_, some(amount), _, _) {
    amount - 10 - 2 <= result.total() <= amount
  }

  // A transfer that's cut still neither makes nor loses water.
  claim if succeeds and operation is :transfer(source, destination, _) {
    has_changed(old self, self, source, lost: result, gained: Mix {})
      and has_changed(old self, self, destination, lost: Mix {}, gained: result)
  }

  claim every name: Name {
    operation.tanks().has(name) or @tanks.get(name) == (old @tanks).get(name)
  }

  @apply(operation, build) catch _ {
    rest = @cut_to_fit(operation) else return Mix {}
    @apply(rest, build)
  }
}

// The operation without what its tanks lack, or none if that leaves nothing of it.
fn Ship.cut_to_fit(self, operation: Operation) -> Operation? {
  match operation {
    :uptake(tank, amount, supply, place) =>
      :uptake(tank, try Amount.of(@cut_for_room(tank, amount)), supply, place)
    :transfer(source, destination, amount) => {
      rest = min(@cut_for_water(source, amount), @cut_for_room(destination, amount))
      :transfer(source, destination, try Amount.of(rest))
    }
    :exchange(tank, some(amount), position, depth) =>
      :exchange(tank, try Amount.of(@cut_for_water(tank, amount)), position, depth)
    :discharge(tank, amount, place) =>
      :discharge(tank, try Amount.of(@cut_for_water(tank, amount)), place)
    :exchange(_, none, _, _) | :add_tank(_, _) | :strike => operation
  }
}

fn Ship.cut_for_water(self, name: Name, amount: Amount) -> Kg {
  level = @tank(name).level()
  if amount - level > max_cut { fail Impossible.too_little_water(name, level) }
  min(amount, level)
}

fn Ship.cut_for_room(self, name: Name, amount: Amount) -> Kg {
  room = @tank(name).room()
  if amount - room > max_cut { fail Impossible.too_little_room(name, room) }
  min(amount, room)
}

// Whether the tank is the same size as it was, and has lost `lost` and gained `gained`, by origin.
spec fn has_changed(was: Ship, now: Ship, name: Name, lost: Mix, gained: Mix) -> Bool {
  was.tanks.get(name) is some(before)
    and now.tanks.get(name) is some(after)
    and after.capacity == before.capacity
    and after.contents.coastal == before.contents.coastal - lost.coastal + gained.coastal
    and after.contents.exchanged == before.contents.exchanged - lost.exchanged + gained.exchanged
    and after.contents.fresh == before.contents.fresh - lost.fresh + gained.fresh
}

// Whether the operation's tanks have changed by just the water that's shown for it, as an inspector
// would check one line against the last.
pub spec fn accounts_for(
  was: Ship,
  now: Ship,
  operation: Operation,
  build: Build,
  shown: Mix,
) -> Bool {
  match operation {
    :add_tank(name, capacity) => {
      not was.tanks.has(name)
        and now.tanks.get(name) is some(tank)
        and tank.capacity == capacity
        and tank.contents == Mix {}
    }
    :uptake(name, amount, supply, _) => {
      shown == (if supply is :coastal { Mix { coastal: amount } } else { Mix { fresh: amount } })
        and has_changed(was, now, name, lost: Mix {}, gained: shown)
    }
    :transfer(source, destination, amount) =>
      is_transfer(was, now, source, destination, amount, shown)
    :exchange(name, part, _, depth) => {
      shown.total() <= water.max_kg
        and has_changed(
          was,
          now,
          name,
          lost: shown,
          gained: sea_water(shown.total(), build is :current and depth < 200),
        )
        and was.tanks.get(name) is some(tank)
        and is_share_of(shown, tank.contents, part else tank.contents.total())
    }
    :discharge(name, amount, _) =>
      shown.total() == amount and has_changed(was, now, name, lost: shown, gained: Mix {})
    :strike => shown == Mix {}
  }
}

// What an exchange takes in.
spec fn sea_water(mass: Kg, is_shallow: Bool) -> Mix {
  if is_shallow { Mix { coastal: mass } } else { Mix { exchanged: mass } }
}

spec fn coastal_aboard(ship: Ship) -> Int { ship.tanks.values().sum(tank => tank.contents.coastal) }

spec fn exchanged_aboard(ship: Ship) -> Int {
  ship.tanks.values().sum(tank => tank.contents.exchanged)
}

spec fn has_water(ship: Ship, name: Name, amount: Int) -> Bool {
  ship.tanks.get(name) is some(tank) and amount <= tank.contents.total()
}

spec fn has_room(ship: Ship, name: Name, amount: Int) -> Bool {
  ship.tanks.get(name) is some(tank) and tank.contents.total() + amount <= tank.capacity
}

fn Ship.add_tank(edit self, name: Name, capacity: Amount) {
  claim succeeds == not (old @tanks).has(name)
  claim if succeeds { @tanks.get(name) == Tank { capacity } }

  if @tanks.has(name) { fail Impossible.duplicate_tank(name) }
  @tanks[name] = Tank { capacity }
}

fn Ship.take_up(edit self, name: Name, amount: Amount, supply: Supply) -> Mix {
  claim succeeds == has_room(old self, name, amount)
  claim if succeeds {
    has_changed(old self, self, name, lost: Mix {}, gained: result)
  }

  claim if succeeds { result.total() == amount and result.exchanged == 0 }
  claim if succeeds and supply is :coastal { result.coastal == amount }

  tank = @tank_with_room(name, amount)
  taken = match supply {
    :coastal => Mix { coastal: amount }
    :generator => Mix { fresh: amount }
  }

  @tanks[name] = tank.holding(tank.contents.plus(taken))
  taken
}

pub spec fn can_transfer(ship: Ship, source: Name, destination: Name, amount: Int) -> Bool {
  source != destination and has_water(ship, source, amount) and has_room(ship, destination, amount)
}

// Whether `moved` left the source and arrived in the destination, and was the source's mix in
// proportion.
pub spec fn is_transfer(
  was: Ship,
  now: Ship,
  source: Name,
  destination: Name,
  amount: Int,
  moved: Mix,
) -> Bool {
  has_changed(was, now, source, lost: moved, gained: Mix {})
    and has_changed(was, now, destination, lost: Mix {}, gained: moved)
    and was.tanks.get(source) is some(tank)
    and is_share_of(moved, tank.contents, amount)
}

fn Ship.transfer(edit self, source: Name, destination: Name, amount: Amount) -> Mix {
  claim succeeds == can_transfer(old self, source, destination, amount)
  claim if succeeds {
    is_transfer(old self, self, source, destination, amount, result)
  }

  // The ship as a whole has as much of each origin as before.
  claim @tanks.values().sum(tank => tank.contents.coastal)
    == (old @tanks).values().sum(tank => tank.contents.coastal)
  claim @tanks.values().sum(tank => tank.contents.exchanged)
    == (old @tanks).values().sum(tank => tank.contents.exchanged)
  claim @tanks.values().sum(tank => tank.contents.fresh)
    == (old @tanks).values().sum(tank => tank.contents.fresh)

  if source == destination { fail Impossible.same_tank(source) }
  giver = @tank_with_water(source, amount)
  receiver = @tank_with_room(destination, amount)
  moved = giver.contents.share(amount)
  @tanks[source] = giver.holding(giver.contents.minus(moved))
  @tanks[destination] = receiver.holding(receiver.contents.plus(moved))
  moved
}

// Replaces a share of the tank's water, or all of it, with the same mass of water from the sea.
// In the shallows, that's coastal water.
fn Ship.exchange(edit self, name: Name, part: Amount?, is_shallow: Bool) -> Mix {
  claim succeeds == has_water(old self, name, part else 1)
  claim if succeeds {
    result.total() <= water.max_kg
      and has_changed(
        old self,
        self,
        name,
        lost: result,
        gained: sea_water(result.total(), is_shallow),
      )
      and (old @tanks).get(name) is some(tank)
      and is_share_of(result, tank.contents, part else tank.contents.total())
  }

  amount = part else Amount.of(@tank(name).level()) else fail Impossible.empty_tank(name)
  tank = @tank_with_water(name, amount)
  replaced = tank.contents.share(amount)
  mass = replaced.total()
  taken = if is_shallow { Mix { coastal: mass } } else { Mix { exchanged: mass } }
  @tanks[name] = tank.holding(tank.contents.minus(replaced).plus(taken))
  replaced
}

// The water that a discharge would release. `discharge` takes exactly this out of the tank.
pub fn Ship.plan_discharge(self, name: Name, amount: Amount) -> Mix fails Impossible {
  claim succeeds == has_water(self, name, amount)
  claim if succeeds {
    @tanks.get(name) is some(tank)
      and result.total() == amount
      and is_part_of(result, tank.contents)
      and (result.coastal > 0) == (tank.contents.coastal > 0)
  }

  @tank_with_water(name, amount).contents.outflow(amount)
}

fn Ship.discharge(edit self, name: Name, amount: Amount) -> Mix {
  claim succeeds == has_water(old self, name, amount)
  claim if succeeds {
    result == (old self).plan_discharge(name, amount)
      and has_changed(old self, self, name, lost: result, gained: Mix {})
  }

  released = @plan_discharge(name, amount)
  tank = @tank(name)
  @tanks[name] = tank.holding(tank.contents.minus(released))
  released
}

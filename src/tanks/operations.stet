// What the officer can do to the tanks.
pub module

import ./water { Kg }

// The name of a tank or a place, or a reason. A line break or an escape in one could forge a line
// of the book.
pub type Name = Text
  where is_name(it), "can't be blank, start or end with a space, or have control characters"

fn is_name(text: Str) -> Bool {
  not text.is_empty() and text == text.trim() and not text.chars.any(c => c.is_unsafe_to_print())
}

pub type Amount = Kg where it >= 1

pub type Degrees = Decimal(6)
pub type Latitude = Degrees where -90 <= it <= 90
pub type Longitude = Degrees where -180 <= it <= 180
pub type Metres = Int where it >= 1

// The convention asks for this much sea under an exchange.
pub const min_depth = 200

// North and east are positive.
pub data Position { latitude: Latitude, longitude: Longitude }

// Where an uptake's water comes from: outside the hull, or the fresh water generator.
pub type Supply = coastal | generator

pub type Operation =
  | add_tank(tank: Name, capacity: Amount)
  | uptake(tank: Name, amount: Amount, supply: Supply, place: Name)
  | transfer(source: Name, destination: Name, amount: Amount)
  // With no amount, all of the tank's water is exchanged.
  | exchange(tank: Name, amount: Amount?, position: Position, depth: Metres)
  | discharge(tank: Name, amount: Amount, place: Name)
  // Nothing is done. Its entry only strikes out another.
  | strike

pub type Kind = add_tank | uptake | transfer | exchange | discharge | strike

pub fn Operation.kind(self) -> Kind {
  match self {
    :add_tank(_, _) => :add_tank
    :uptake(_, _, _, _) => :uptake
    :transfer(_, _, _) => :transfer
    :exchange(_, _, _, _) => :exchange
    :discharge(_, _, _) => :discharge
    :strike => :strike
  }
}

pub fn Operation.moves_water(self) -> Bool { self is not (:add_tank(_, _) | :strike) }

pub fn Operation.is_shallow_exchange(self) -> Bool {
  self is :exchange(_, _, _, depth) and depth < min_depth
}

// The tanks that the operation names.
pub fn Operation.tanks(self) -> List<Name> {
  match self {
    :add_tank(tank, _) => [tank]
    :uptake(tank, _, _, _) => [tank]
    :transfer(source, destination, _) => [source, destination]
    :exchange(tank, _, _, _) => [tank]
    :discharge(tank, _, _) => [tank]
    :strike => []
  }
}

test "a name is one line that can be printed" {
  expect is_name("No. 1 port") and is_name("São Tomé")
  expect not is_name(each("", " ", " 1P", "1P ", "a\nb", "a\tb", "a\u{1b}[2J", "a\u{202e}b"))
}

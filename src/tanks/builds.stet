// Which build of this program made an entry. An entry keeps the rules that it was confirmed under,
// so that a book's figures never change.
pub module

pub type Build =
  | earlier  // It counted an exchange at any depth.
  | current

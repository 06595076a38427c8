const thirds = Mix { coastal: 100, exchanged: 100, fresh: 100 }

test "a share is in proportion, and leaves its remainders behind" {
  expect Mix { coastal: 600, exchanged: 300, fresh: 100 }.share(100)
    == Mix { coastal: 60, exchanged: 30, fresh: 10 }
  expect thirds.share(101) == Mix { coastal: 33, exchanged: 33, fresh: 33 }
  expect thirds.share(2) == Mix {}
  expect thirds.share(300) == thirds
}

test "an outflow is exactly the amount, and rounds coastal water up" {
  expect thirds.outflow(100) == Mix { coastal: 34, exchanged: 33, fresh: 33 }
  expect thirds.outflow(300) == thirds
  expect Mix { coastal: 1, exchanged: 999_999 }.outflow(1) == Mix { coastal: 1 }
  expect Mix { exchanged: 10, fresh: 10 }.outflow(5) == Mix { exchanged: 3, fresh: 2 }
}

test "the largest amounts are exact" {
  full = Mix { coastal: max_kg - 1, fresh: 1 }
  expect full.share(max_kg - 1) == Mix { coastal: max_kg - 2 }
  expect full.outflow(max_kg - 1) == Mix { coastal: max_kg - 1 }
}

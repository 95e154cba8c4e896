import ./samples { at }

test "the cutoff is the notice before the earliest start" {
  shift = Shift { minutes: 30, discount_percent: 10 }
  expect leeway_for(at(12), shift, 2, at(9, 30))
    == Leeway { earliest: at(11, 30), latest: at(12, 30), cutoff: at(9, 30) }
  expect leeway_for(at(12), shift, 2, at(9, 31)) is none
}

test discounted {
  5000, Shift { minutes: 15, discount_percent: 10 }  => 4500
  6999, Shift { minutes: 15, discount_percent: 5 }   => 6649
  5000, Shift { minutes: 15, discount_percent: 100 } => 0
}

// The search's account, by itself. These tests sit beside balance.stet because they read its
// private fields, and call `fits`.

// There are 10 screws in town, and 20 more come in the wave after the ship's.
fn screws(ships: List<Ship>) -> Balance {
  Balance(
    [Pool { packing: Packing { units: 100, kg: 5, liters: 7 }, by_wave: [10, 10, 30] }],
    ships,
  )
}

fn portion(wave: Size, units: Size) -> Portion { Portion { pool: 0, wave, units } }

test "demands share a crate, and the crates have to fit both limits" {
  (kg, liters) = each((9, 14), (10, 13))
  var balance = screws([Ship { wave: 1, kg, liters }])
  balance.draw(Demand([portion(1, 60), portion(1, 50), portion(2, 20)]))
  expect balance.due == [[1]] and balance.fits()

  balance.draw(Demand([portion(2, 1)]))
  expect balance.due == [[2]] and not balance.fits()

  balance.exchange(Demand([portion(1, 50)]), Demand([]))
  expect balance.due == [[1]] and balance.fits()
}

test "no crate helps with a demand that's due before the ship" {
  var balance = screws([Ship { wave: 1, kg: 99, liters: 99 }])
  balance.draw(Demand([portion(0, 10)]))
  expect balance.fits()
  balance.draw(Demand([portion(0, 1)]))
  expect not balance.fits()
}

test "without a ship, a demand is met only from what has come by its wave" {
  for (wave, units, fits) in [(1, 10, true), (1, 11, false), (2, 30, true), (2, 31, false)] {
    var balance = screws([])
    balance.draw(Demand([portion(wave, units)]))
    expect balance.fits() == fits
  }
}

test "a demand may be split between ships, but only those that come in time" {
  var balance = screws([Ship { wave: 1, kg: 10, liters: 99 }, Ship { wave: 2, kg: 99, liters: 14 }])
  balance.draw(Demand([portion(1, 10), portion(2, 320)]))
  expect balance.fits() and balance.stowage() == [[2, 1]]

  balance.draw(Demand([portion(2, 101)]))
  expect not balance.fits()

  balance.exchange(Demand([portion(2, 421)]), Demand([portion(1, 201)]))
  expect not balance.fits() and not balance.has_given_up
}

test "an exchange that wouldn't fit changes nothing, however far it got" {
  var balance = screws([Ship { wave: 1, kg: 10, liters: 99 }])
  held = Demand([portion(1, 100), portion(2, 50)])
  balance.draw(held)
  before = copy balance
  more = List.filled(each(1..=9), portion(2, 30))
  fits = balance.try_exchange(held, Demand([portion(1, 100)] + more))
  expect fits == (more.size <= 4)
  expect fits or balance == before
}

test "an exchange fits if what it gives back makes room for what it takes" {
  var balance = screws([])
  balance.draw(Demand([portion(2, 30)]))
  units = each(9, 10)
  demand = Demand([portion(0, 10)], gives_back: [portion(2, units)])
  expect balance.try_exchange(Demand([]), demand) == (units == 10)
}

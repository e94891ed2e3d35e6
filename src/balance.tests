// There are 10 screws in town, and 20 more come in the wave after the ship's.
fn screws(ships: List<Ship>) -> Balance {
  Balance(
    [Pool { packing: Packing { units: 100, kg: 5, liters: 7 }, by_wave: [10, 10, 30] }],
    ships,
  )
}

fn draws(wave: Size, units: Size) -> List<Draw> { [Draw { pool: 0, wave, units }] }

test "demands share a crate, and the crates have to fit both limits" {
  (kg, liters) = each((9, 14), (10, 13))
  var balance = screws([Ship { wave: 1, kg, liters }])
  balance.draw(draws(1, 60) + draws(1, 50) + draws(2, 20))
  expect balance.due == [[1]] and balance.fits()

  balance.draw(draws(2, 1))
  expect balance.due == [[2]] and not balance.fits()

  balance.exchange(draws(1, 50), [])
  expect balance.due == [[1]] and balance.fits()
}

test "no crate helps with a demand that's due before the ship" {
  var balance = screws([Ship { wave: 1, kg: 99, liters: 99 }])
  balance.draw(draws(0, 10))
  expect balance.fits()
  balance.draw(draws(0, 1))
  expect not balance.fits()
}

test "without a ship, a demand is met only from what has come by its wave" {
  for (wave, units, fits) in [(1, 10, true), (1, 11, false), (2, 30, true), (2, 31, false)] {
    var balance = screws([])
    balance.draw(draws(wave, units))
    expect balance.fits() == fits
  }
}

test "a demand may be split between ships, but only those that come in time" {
  var balance = screws([Ship { wave: 1, kg: 10, liters: 99 }, Ship { wave: 2, kg: 99, liters: 14 }])
  balance.draw(draws(1, 10) + draws(2, 320))
  expect balance.fits() and balance.stowage() == [[2, 1]]

  balance.draw(draws(2, 101))
  expect not balance.fits()

  balance.exchange(draws(2, 421), draws(1, 201))
  expect not balance.fits() and not balance.has_given_up
}

test "an exchange that wouldn't fit changes nothing, however far it got" {
  var balance = screws([Ship { wave: 1, kg: 10, liters: 99 }])
  held = draws(1, 100) + draws(2, 50)
  balance.draw(held)
  before = copy balance
  more = List.filled(each(1..=9), Draw { pool: 0, wave: 2, units: 30 })
  fits = balance.try_exchange(held, held[..1] + more)
  expect fits == (more.size <= 4)
  expect fits or balance == before
}

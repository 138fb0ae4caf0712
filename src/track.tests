import ./helpers { forecast_of }

expect eastward(1790, -1790) == 20 and eastward(-1790, 1790) == -20
expect eastward(10, -10) == -20 and eastward(1800, -1800) == 0
expect eastward(900, -900) == 1800

test "a track over the date line is on it halfway" {
  going_east = legs(forecast_of("90000 13160 21790 90012 15180 21790"))
  expect going_east.map(leg => leg.minutes) == [720, 1]
  expect going_east[0].center(360) == Center { latitude: -17 * degree, longitude: 180 * degree }

  going_west = legs(forecast_of("90000 17160 21790 90012 11160 21790"))
  expect going_west[0].center(360).longitude == -180 * degree
}

test "a reach changes evenly, and is unknown on both sides of slashes" {
  found = legs(
    forecast_of(
      "90000 11100 20100 31030 90001 11100 20100 31090 90002 11100 20100 31/// 90003 11100 20100 31000"
    )
  )
  expect found[0].edge(30, :gale, :northeast) == :known(60.0, 1.0)
  expect found[1].edge(0, :gale, :northeast) == :known(90.0, 0.0)
  expect found[1].edge(1, :gale, :northeast) == :unknown
  expect found[2].edge(59, :gale, :northeast) == :unknown
  expect found[3].edge(0, :gale, :northeast) == :known(0.0, 0.0)
}

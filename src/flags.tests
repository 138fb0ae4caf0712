import ./helpers { forecast_of }

fn forecast(groups: Str) -> Advisory { forecast_of("90000 11150 21400 {groups}") }

// Ties, unknown distances and different quarters aren't flagged.
expect not is_flagged(forecast(each("31050 51050 61050", "31/// 51050", "31010 52050")))
expect is_flagged(forecast(each("31050 51051", "54000 64001")))

test "an unknown distance in between doesn't hide an inversion" {
  expect inversions(forecast("33040 53/// 63060").points[0])
    == [Inversion { quarter: :southwest, stronger: :hurricane, weaker: :gale }]
}

test "a restored distance can be the one that's too far" {
  expect is_flagged(forecast("31100 51060 90012 11160 21400 31050"))
}

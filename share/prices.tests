pub fn prices_of(
  suspicious: Price,
  bargain: Price,
  expensive: Price,
  out_of_question: Price,
) -> Prices {
  Prices { suspicious, bargain, expensive, out_of_question }
}

test "a tester rejects their own outer prices, and accepts a cent inside them" {
  verdicts = [0, 100, 101, 799, 800, 5_000].map(cents => prices_of(1, 2, 5, 8).verdict(cents))
  expect verdicts
    == [:too_cheap, :too_cheap, :acceptable, :acceptable, :too_expensive, :too_expensive]
}

test "the cheap curves fall as the price rises, and the dear ones climb" {
  panel = [prices_of(1, 2, 5, 8), prices_of(2, 4, 6, 10)]
  heights = Opinion.all.map(
    opinion => [200, 400, 500, 800].map(cents => curve_height(panel, opinion, cents))
  )
  expect heights == [[1, 0, 0, 0], [2, 1, 0, 0], [0, 0, 1, 2], [0, 0, 0, 1]]
}

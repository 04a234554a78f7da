import messages

with Intl = messages.English {}

test "a price that one tester in 200 rejects isn't accepted by 100%" {
  expect share_of(199, 200) == "99.5%"
}

test "on any panel, a share is within half a point, and only says all or none if that's so" {
  for total in 1..=500 {
    for count in 0..=total {
      shown = share_of(count, total).strip_suffix("%")?.to_float() else panic("it's a percentage")
      tenths = (10.0 * shown).round().to_int() else panic("it's a number")
      expect (tenths * total - 1_000 * count).abs() <= 5 * total
      expect (tenths == 0) == (count == 0) and (tenths == 1_000) == (count == total)
    }
  }
}

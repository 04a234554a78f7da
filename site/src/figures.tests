import messages

with Intl = messages.English {}

test "a price that one tester in 200 rejects isn't accepted by 100%" {
  expect share_of(199, 200) == "99.5%"
}

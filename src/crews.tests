fn ada() -> Crew { Crew { number: 7, name: "Ada", arrived: 1000, rest: 600 } }

test "rest is complete at its last minute, and not before" {
  expect ada().rest_left(1000) == 600
  expect ada().rest_left(1599) == 1 and not ada().is_rested(1599)
  expect ada().rest_left(1600) == 0 and ada().is_rested(1600)
  expect ada().rest_left(5000) == 0
}

test "pay starts after the threshold" {
  expect ada().pay(1000, 960) == 0
  expect ada().pay(1960, 960) == 0
  expect ada().pay(1961, 960) == 1
  expect ada().pay(1005, 0) == 5
}

test "a clock that's set back gives no rest and no pay" {
  expect ada().held(900) == 0 and ada().pay(900, 0) == 0
  expect not Crew { ..ada(), rest: 0 }.is_rested(900)
}

test "a name is one line, and isn't blank" {
  expect is_name("O'Neil, José")
  expect not is_name(each("", "  ", "a\nb", "a\x1b[2J"))
}

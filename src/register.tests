test "computer pupils fill a class to five, and no further" {
  expect Register.new(["Ann"]).names == ["Ann", "Wattle", "Mulga", "Myrtle", "Ash"]
  expect Register.new(["A", "B", "C", "D"]).names == ["A", "B", "C", "D", "Wattle"]
  expect Register.new(["A", "B", "C", "D", "E", "F"]).names.size == 6
}

test "a latecomer gets one seat, and the last lesson" {
  var register = Register.new(["Ann"]), taught: List<Text> = ["Ann"]
  while not register.has_everyone_taught() {
    register.admit("Ann")
    register.admit("Bo")
    register.hand_over()
    taught.push(register.names[register.in_charge])
  }

  expect taught == ["Ann", "Wattle", "Mulga", "Myrtle", "Ash", "Bo"]
}

test "the class stops growing at thirty" {
  var register = Register.new(["Ann"])
  for i in 0..40 { register.admit("P{i}") }
  expect register.names.size == 30
}

test "a tie has several leaders" {
  var register = Register.new(["Ann", "Bo"])
  register.award(0, 7)
  register.award(2, 9)
  register.award(0, 2)
  expect register.leaders() == ["Ann", "Wattle"]
}

test "Rb is exchanged with each other resistor, alone and with its arc" {
  expect exchanges(Model.parse("p(Rb,CPE)-p(R1,CPE1)"), [1, 2, 3, 4, 5, 6])
    == [[4, 2, 3, 1, 5, 6], [4, 5, 6, 1, 2, 3]]
  expect exchanges(Model.parse("p(Rb,C)-p(R1,CPE1)"), [1, 2, 3, 4, 5])[1] == [3, 4, 1, 2, 5]
  expect exchanges(Model.parse("p(C1,R1)-p(C,Rb)"), [1, 2, 3, 4]) == [[1, 4, 3, 2], [3, 4, 1, 2]]
  expect exchanges(Model.parse("p(Rb,C)-CPE"), [1, 2, 3, 4]).is_empty()
}

test "a nudge moves every parameter but an exponent" {
  var rng = random.new(1)
  moved = nudged(Model.parse("Rb-CPE-Ws-C"), List.filled(6, 0.5), edit rng)
  expect moved.map(parameter => parameter == 0.5) == [false, false, true, false, false, false]
}

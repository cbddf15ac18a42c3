test "solutions are in one valley only if they have both the same cost and the same Rb" {
  solutions = [(2.0, 1.0), (1.0005, 1.0), (1.0, 1.0005), (1.0002, 3.0)].map(
    ((cost, level)) => Solution { parameters: [level], cost }
  )
  expect one_per_valley(Model.parse("Rb"), solutions).map(solution => solution.cost)
    == [1, 1.0002, 2]
}

test "maintenance runs alone, before the queries are done" {
  expect main() == 0
  printed = Console.print.calls.map(call => call.args.t)
  expect printed.size == 20
  expect printed[6..8] == ["MAINTENANCE begins", "MAINTENANCE ends"]
}

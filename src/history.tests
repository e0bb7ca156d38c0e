test "a pair is cleared by a pass, and not by a failure or by two separate passes" {
  var results = PairResults.new()
  results.add(Run { options: [0, 2, 4], outcome: :passed })
  results.add(Run { options: [1, 3, 4], outcome: :passed })
  results.add(Run { options: [0, 3, 4], outcome: :failed })
  results.add(Run { options: [0, 3, 5], outcome: :failed })

  expect results.is_cleared(Pair { first: 0, second: 2 })
  expect results.is_cleared(Pair { first: 2, second: 0 })
  expect not results.is_cleared(Pair { first: 0, second: 3 })
  expect results.failure_count(Pair { first: 0, second: 3 }) == 2
  expect results.failure_count(Pair { first: 0, second: 2 }) == 0
}

test "a failure doesn't take back a clearance" {
  var results = PairResults.new()
  results.add(Run { options: [0, 2], outcome: :passed })
  results.add(Run { options: [0, 2], outcome: :failed })
  expect results.is_cleared(Pair { first: 0, second: 2 })
}

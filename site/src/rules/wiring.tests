// 1 feeds 2, which feeds 3 and 4. The lower cables are laid first.
fn forked() -> Wiring {
  var wiring = Wiring()
  for (from, to) in [(2, 3), (2, 4), (1, 2)] {
    if wiring.cable_to(to) is none and wiring.head_of(from) != to {
      wiring.connect(to, Cable { from })
    }
  }

  wiring
}

test "a cable brings along all that's below it" {
  wiring = forked()
  expect wiring.upstream_of(4) == [1, 2]
  expect wiring.head_of(3) == 1
  expect wiring.supplies(1, 4) and wiring.supplies(2, 2)
  expect not wiring.supplies(3, 4) and not wiring.supplies(4, 1)
}

test "taking a cable away cuts off all that's below it" {
  var wiring = forked()
  wiring.disconnect(2)
  expect [1, 2, 3, 4].map(id => wiring.head_of(id)) == [1, 2, 2, 2]
}

import ./equipment { Generator }
import ./helpers { appliance, at, generator }

fn level(network: Network, x: Int) -> Text {
  decibels_at(engines(network), at(x, 0).spot()).to_fixed(1)
}

test "noise falls by 6 dB each time the distance doubles" {
  var network = Network()
  network.add(generator(0, 0, Generator { frame: :kva_10 }))
  expect [7, 14, 28].map(x => level(network, x)) == ["78.0", "72.0", "66.0"]
  expect level(network, 0) == level(network, 1)
}

test "two alike are 3 dB louder than one, and soundproofing takes off 10" {
  var network = Network()
  for x in [0, 14] {
    network.add(generator(x, 0, Generator { frame: :kva_10, housing: :soundproof }))
  }

  expect level(network, 7) == "71.0"
}

test "more load calls for a larger generator, which is louder" {
  var network = Network()
  network.add(generator())
  expect level(network, 7) == "72.0"
  network.lay(1, network.add(appliance(:cooling_van)), [])
  expect level(network, 7) == "81.0"
}

expect [60.04, 60.06, 65.0, 65.1].map(grade) == [:good, :warning, :warning, :bad]

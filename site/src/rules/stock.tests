import ./plain

fn pieces(lengths: [Length], needed: Size) -> List<Size> { Stock.of(lengths).pieces_for(needed) }

test "it's the fewest pieces, then the least total, then the longest first" {
  expect pieces([10, 25, 30, 50], 31) == [50]
  expect pieces([10, 25, 30, 50], 51) == [30, 25]
  expect pieces([10, 25, 30, 50], 56) == [50, 10]
  expect pieces([10, 25, 30, 50], 101) == [50, 30, 25]
}

test "a length that just reaches will do, and may be used again" {
  expect pieces([10, 25, 50], 25) == [25] and pieces([10, 25, 50], 150) == [50, 50, 50]
}

test "order and repeats don't matter" { expect pieces([30, 10, 50, 10, 25, 50], 56) == [50, 10] }

test "with no stock lengths, a cable is just what it needs" { expect pieces([], 47) == [47] }

test "a cable of many kilometres is made up too" {
  expect pieces([5], 17_001) == List.filled(3401, 5)
  expect pieces([193, 194, 195, 196, 197, 198, 199, 200], 17_001)
    == List.filled(57, 200) + [197] + List.filled(28, 193)
}

type Needed = Int where 1 <= it <= 700

test "the pieces are the plain version's" (lengths: Lengths, needed: Needed) {
  expect pieces(lengths, needed) == plain.cut(lengths, needed)
}

// Short lengths that are close together have the most ties.
test "the pieces are the plain version's, for every choice among some short lengths" {
  choices: List<Length> = [5, 6, 8, 9, 11, 14]
  for chosen in 0..64 {
    lengths = choices.filter(it => choices.find(it) is some(bit) and (chosen >> bit) % 2 == 1)
    for needed in 1..=60 { expect pieces(lengths, needed) == plain.cut(lengths, needed) }
  }
}

test "a cable that needs more is never rented shorter" (lengths: Lengths) {
  stock = Stock.of(lengths)
  for needed in 1..1000 {
    expect stock.metres_for(needed) <= stock.metres_for(needed + 1)
  }
}

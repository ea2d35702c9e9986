// Making up a cable from the lengths that a firm stocks. It takes as many pieces as it would of the
// longest length, and then as many metres as can be are saved by swapping some for shorter ones.

pub const most_lengths = 8

pub type Length = Int where 5 <= it <= 200
pub type Lengths = List<Length> where it.size <= most_lengths

// The lengths that the firm stocks, with the longest first. `swaps[n]` is the fewest swaps that
// save just n metres, if any.
pub type Stock { pub readonly lengths: List<Length>, swaps: List<Size?> }
  claim every length in @lengths { length <= @lengths[0] }
  claim @lengths.is_empty() or (@swaps.size == @lengths[0] and @swaps[0] == 0)
  claim every saving in 1..@swaps.size { @swaps[saving] != 0 }

pub fn Stock.of(stocked: [Length]) -> Stock {
  claim is_permutation(result.lengths, stocked)
  claim never panics

  lengths = stocked.sorted_by(it => -it)
  longest = lengths.first() else return Stock { lengths, swaps: [] }
  var swaps: List<Size?> = [0]
  for saving in 1..longest {
    invariant every it in swaps { (it else 0) < saving }

    var fewest: Size? = none
    for length in lengths {
      if 0 < longest - length <= saving and swaps[saving - (longest - length)] is some(others) {
        fewest = min(others + 1, fewest else (others + 1))
      }
    }

    swaps.push(fewest)
  }

  Stock { lengths, swaps }
}

fn Stock.can_save(self, metres: Int, pieces: Int) -> Bool {
  metres >= 0 and @swaps[metres] is some(fewest) and fewest <= pieces
}

// The whole length that's rented for a cable that needs this much.
pub fn Stock.metres_for(self, needed: Size) -> Size {
  claim needed <= result < needed + 200

  longest = @lengths.first() else return needed
  count = needed.ceil_div(longest)
  var metres = needed
  while not @can_save(count * longest - metres, count) { metres += 1 }

  metres
}

// The fewest pieces that reach, then the least total, then the longest pieces first.
pub fn Stock.pieces_for(self, needed: Size) -> List<Size> {
  claim result.sum() == @metres_for(needed) and result.sum() >= needed
  claim if @lengths.is_empty() {
    result.size == 1 and result[0] == needed
  } else {
    every piece in result { @lengths.any(length => length == piece) }
  }

  // One piece fewer wouldn't reach, whatever their lengths.
  claim every length in @lengths { needed == 0 or (result.size - 1) * length < needed }

  longest = @lengths.first() else return [needed]
  count = needed.ceil_div(longest)
  var pieces = List<Size>(), to_save = count * longest - @metres_for(needed)
  while pieces.size < count {
    invariant pieces.sum() + (count - pieces.size) * longest - to_save == @metres_for(needed)
    invariant pieces.size < count or to_save == 0

    left = count - pieces.size - 1
    piece = @lengths.first_where(it => @can_save(to_save - (longest - it), left))
      else panic("these pieces were found to save that much")
    pieces.push(piece)
    to_save -= longest - piece
  }

  pieces
}

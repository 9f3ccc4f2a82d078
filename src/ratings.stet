// The company's table of in-line fuses.
import ./units { FuseSize, Milliamps }

// `carries` is the most load that a fuse of this size may have.
pub data Rating { size: FuseSize, carries: Milliamps } where carries <= size

// Returns the lowest rating that carries `load`. The table may be in any order.
pub fn lowest_for(ratings: [Rating], load: Int) -> Rating? {
  claim (result is none) == ratings.all(rating => rating.carries < load)
  claim if result is some(chosen) { ratings.has(chosen) and chosen.carries >= load }
  claim if result is some(chosen) {
    every rating in ratings {
      if rating.carries >= load { chosen.size <= rating.size }
    }
  }

  ratings.filter(rating => rating.carries >= load).min_by(rating => rating.size)
}

test "a fuse is chosen by what it may carry, and not by its size" {
  low = Rating { size: 2000, carries: 1500 }
  derated = Rating { size: 3000, carries: 1000 }
  high = Rating { size: 5000, carries: 3750 }
  expect lowest_for([high, derated, low], each(0, 1000, 1500)) == low
  expect lowest_for([high, derated, low], each(1501, 3750)) == high
  expect lowest_for([high, derated, low], 3751) is none and lowest_for([], 0) is none
}

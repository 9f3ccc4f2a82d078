// The company's table of in-line fuses.
import ./units { FuseRating, Milliamps }

// `carries` is the most load that a fuse with this rating may have.
pub data RatingRow { rating: FuseRating, carries: Milliamps } where carries <= rating

// Returns the row with the lowest rating that carries `load`. The table may be in any order.
pub fn lowest_for(rows: [RatingRow], load: Int) -> RatingRow? {
  claim (result is none) == rows.all(row => row.carries < load)
  claim if result is some(chosen) { rows.has(chosen) and chosen.carries >= load }
  claim if result is some(chosen) {
    every row in rows {
      if row.carries >= load { chosen.rating <= row.rating }
    }
  }

  rows.filter(row => row.carries >= load).min_by(row => row.rating)
}

test "a fuse is chosen by what it may carry, and not by its rating" {
  low = RatingRow { rating: 2000, carries: 1500 }
  derated = RatingRow { rating: 3000, carries: 1000 }
  high = RatingRow { rating: 5000, carries: 3750 }
  expect lowest_for([high, derated, low], each(0, 1000, 1500)) == low
  expect lowest_for([high, derated, low], each(1501, 3750)) == high
  expect lowest_for([high, derated, low], 3751) is none and lowest_for([], 0) is none
}

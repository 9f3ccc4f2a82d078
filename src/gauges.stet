// The company's table of wire thicknesses.
import ./units { Area, Milliamps }

pub data Gauge { area: Area, rating: Milliamps }

spec fn Gauge.suits(self, load: Int, least_area: Size?) -> Bool {
  @rating >= load and if least_area is some(least) { @area >= least }
}

// Returns the thinnest wire that can carry `load`, and isn't below `least_area` if there is one.
// The table may be in any order.
pub fn thinnest_for(gauges: [Gauge], load: Int, least_area: Size?) -> Gauge? {
  claim (result is none) == gauges.all(gauge => not gauge.suits(load, least_area))
  claim if result is some(chosen) { gauges.has(chosen) and chosen.suits(load, least_area) }
  claim if result is some(chosen) {
    every gauge in gauges {
      if gauge.suits(load, least_area) { chosen.area <= gauge.area }
    }
  }

  // This runs for every wire, so it builds no list of the gauges that would do.
  var thinnest: Gauge? = none
  for gauge in gauges {
    if gauge.rating < load or (least_area is some(least) and gauge.area < least) { continue }
    if thinnest is some(best) and best.area <= gauge.area { continue }

    thinnest = gauge
  }

  thinnest
}

test "a wire may carry exactly its rating, and no more" {
  thin = Gauge { area: 350, rating: 5000 }
  thick = Gauge { area: 2500, rating: 25_000 }
  expect thinnest_for([thick, thin], each(0, 5000), least_area: none) == thin
  expect thinnest_for([thick, thin], each(5001, 25_000), least_area: none) == thick
  expect thinnest_for([thick, thin], 25_001, least_area: none) is none
    and thinnest_for([], 0, least_area: none) is none
}

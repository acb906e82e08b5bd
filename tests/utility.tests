// A survey of a utility's customers, in two regions by two kinds, for the tests of segments and
// wave limits.
import strata { Group, Survey }
import ./helpers { halves, report }
import ./pilots { kwh }

pub const north: List<Text> = ["north homes", "north shops"]
pub const south: List<Text> = ["south homes", "south shops"]
pub const shops: List<Text> = ["north shops", "south shops"]

// Every member who's reported costs 1. The shops are the ones that tests vary.
pub fn customers(
  margin: F64 = 10.0,
  south_shops: [F64] = halves(500.0, 900.0),
  nonresponses: Int = 0,
  north_shops_limit: Int? = none,
  south_shops_limit: Int? = none,
) -> Survey {
  groups = [
    Group { name: "north homes", size: 8000 },
    Group { name: "north shops", size: 1000, wave_limit: north_shops_limit },
    Group { name: "south homes", size: 800 },
    Group { name: "south shops", size: 200, wave_limit: south_shops_limit },
  ]

  var survey = Survey.new(groups, [kwh(margin)])
  report(edit survey, "north homes", halves(20.0, 40.0), cost: 20)
  report(edit survey, "north shops", halves(300.0, 500.0), cost: 20)
  report(edit survey, "south homes", halves(30.0, 70.0), cost: 20)
  report(edit survey, "south shops", south_shops, nonresponses, south_shops.size + nonresponses)
  survey
}

// The tables that the commands' tests share, written as ../sketches.tests explains.

pub const gift_rows = "who,gift;mayor,310;"
pub const hole_rows = "ward,holes;north,4;"
pub const pay_rows = "ward,sum;north,900;"
pub const altered_pay_rows = "ward,sum;north,100;"
pub const error_page = "<html>503</html>;"

// These are at their usual paths.
pub const gifts = "gifts.csv={gift_rows}"
pub const potholes = "potholes.csv={hole_rows}"
pub const pay = "pay.csv={pay_rows}"
pub const altered_pay = "pay.csv={altered_pay_rows}"
pub const longer_pay = "{pay}south,40;"
pub const stops = "stops.csv=id;1;"

// An archive with an addition, a broken download, an empty day, a rewrite, a return and a removal.
pub const eventful: List<Text> = [
  "a=x,1;y,2; b=p;",
  "a=x,1;y,2;z,3; b<b",
  "? a=x,1;y",
  "?",
  "a=x,1;y,9;z,3; b=p;",
  "a=x,1;y,2;",
]

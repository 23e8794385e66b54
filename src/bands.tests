// Bands for the tests of planning.

pub const blank = Work { source: :blank, cost: 0 }

pub fn own(cost: Int) -> Work { Work { source: :own, cost } }
pub fn form(strip: Strip, cost: Int) -> Work { Work { source: :form(strip), cost } }

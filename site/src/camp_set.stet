// A set of camps in one word, since the guide makes millions of them for an answer.
import ./trail { Camp }

pub const most_camps = 64

pub type CampSet { bits: u64 }

pub fn CampSet.new() -> CampSet { CampSet { bits: 0 } }

pub fn CampSet.has(self, camp: Camp) -> Bool { camp < most_camps and (@bits >> camp) & 1 == 1 }
pub fn CampSet.is_empty(self) -> Bool { @bits == 0 }
pub fn CampSet.size(self) -> Int { @bits.count_ones() }

pub fn CampSet.plus(self, camp: Camp) -> CampSet {
  require camp < most_camps

  CampSet { bits: @bits | (u64(1) << camp) }
}

pub fn CampSet.minus(self, camp: Camp) -> CampSet {
  require camp < most_camps

  CampSet { bits: @bits & ~(u64(1) << camp) }
}

pub fn CampSet.union(self, other: CampSet) -> CampSet { CampSet { bits: @bits | other.bits } }
pub fn CampSet.within(self, other: CampSet) -> CampSet { CampSet { bits: @bits & other.bits } }
pub fn CampSet.outside(self, other: CampSet) -> CampSet { CampSet { bits: @bits & ~other.bits } }

pub fn CampSet.lowest(self) -> Camp? {
  if @is_empty() { none } else { @bits.trailing_zeros() }
}

// The camp that has `index` of the others below it.
pub fn CampSet.nth(self, index: Int) -> Camp? {
  var rest = self
  for _ in 0..index { rest = rest.minus(try rest.lowest()) }
  rest.lowest()
}

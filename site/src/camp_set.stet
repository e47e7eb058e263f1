// A set of camps in one word, since the guide makes millions of them for an answer.
import ./trail { Camp }

pub const most_camps = 64

pub type CampSet { bits: u64 }

pub fn CampSet.new() -> CampSet {
  claim every camp: Camp { not result.has(camp) }

  CampSet { bits: 0 }
}

pub fn CampSet.has(self, camp: Camp) -> Bool { camp < most_camps and (@bits >> camp) & 1 == 1 }

pub fn CampSet.is_empty(self) -> Bool {
  claim if result {
    every camp: Camp { not @has(camp) }
  }

  @bits == 0
}

pub fn CampSet.size(self) -> Int { @bits.count_ones() }

pub fn CampSet.plus(self, camp: Camp) -> CampSet {
  require camp < most_camps
  claim every other: Camp { result.has(other) == (other == camp or @has(other)) }

  CampSet { bits: @bits | (u64(1) << camp) }
}

pub fn CampSet.minus(self, camp: Camp) -> CampSet {
  require camp < most_camps
  claim every other: Camp { result.has(other) == (other != camp and @has(other)) }

  CampSet { bits: @bits & ~(u64(1) << camp) }
}

pub fn CampSet.union(self, other: CampSet) -> CampSet { CampSet { bits: @bits | other.bits } }

pub fn CampSet.within(self, other: CampSet) -> CampSet {
  claim every camp: Camp { result.has(camp) == (@has(camp) and other.has(camp)) }

  CampSet { bits: @bits & other.bits }
}

pub fn CampSet.outside(self, other: CampSet) -> CampSet {
  claim every camp: Camp { result.has(camp) == (@has(camp) and not other.has(camp)) }

  CampSet { bits: @bits & ~other.bits }
}

pub fn CampSet.lowest(self) -> Camp? {
  claim if result is some(camp) {
    @has(camp)
  } else {
    every camp: Camp { not @has(camp) }
  }

  if @is_empty() { none } else { @bits.trailing_zeros() }
}

// The camp that has `index` of the others below it.
pub fn CampSet.nth(self, index: Int) -> Camp {
  claim @has(result)

  var rest = self
  for _ in 0..index {
    invariant every camp: Camp {
      if rest.has(camp) { @has(camp) }
    }

    rest = rest.minus(rest.lowest() else break)
  }

  rest.lowest() else panic("the set has too few camps")
}

// The combinations of facts that have been seen at one fork, each with the number of its visit.
// It's a table and not a Map because the search does millions of lookups.
import ./flow { Facts }

pub type Arrivals {
  // In the order that they were added.
  pub readonly combinations: List<Facts> = [],
  // Indexed by the facts. A slot holds 0, or else one more than a visit's number.
  pub readonly slots: List<u32> = [],
}
  claim every facts: Facts { @combinations.has(facts) == @has(facts) }

pub fn Arrivals.new() -> Arrivals { Arrivals {} }

pub fn Arrivals.has(self, facts: Facts) -> Bool { facts < @slots.size and @slots[facts] != 0 }

pub fn Arrivals.visit(self, facts: Facts) -> Size {
  require @has(facts)

  @slots[facts] - 1
}

pub fn Arrivals.add(edit self, facts: Facts, visit: Size) {
  require not @has(facts)
  claim @has(facts) and @visit(facts) == visit
  claim every other: Facts {
    if other != facts {
      @has(other) == (old self).has(other)
        and (not @has(other) or @visit(other) == (old self).visit(other))
    }
  }

  @slots.grow_to(Int(facts) + 1, 0)
  @slots[facts] = u32(visit + 1)
  @combinations.push(facts)
}

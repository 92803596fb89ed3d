// The shelters that a route stops at. Other modules can't add one that the driver ruled out.
import ../loads { StopLimits }
import ../terms { Name }

pub type Stops { pub readonly limits: StopLimits, pub readonly shelters: Set<Name> = Set() }
  claim @shelters.size <= @limits.most
  claim @limits.reachable is not some(names) or every shelter in @shelters { names.has(shelter) }

pub fn Stops.new(limits: StopLimits) -> Stops {
  claim result.limits == limits and result.shelters.size == 0

  Stops { limits }
}

// Whether a shelter is a stop, or could still become one.
pub fn Stops.admits(self, shelter: Name) -> Bool {
  // The claims on routes use this too, so they wouldn't notice if it turned too many away.
  claim if @shelters.has(shelter) { result }
  claim if @shelters.size < @limits.most {
    result == (@limits.reachable is not some(names) or names.has(shelter))
  }

  @shelters.has(shelter) or (@shelters.size < @limits.most and @can_reach(shelter))
}

fn Stops.can_reach(self, shelter: Name) -> Bool {
  @limits.reachable is not some(names) or names.has(shelter)
}

pub fn Stops.add_if_admitted(edit self, shelter: Name) {
  claim @follows(old self) and @shelters.has(shelter) == @admits(shelter)
  claim @shelters.has(shelter) or identical(self, old self)
  claim every other in @shelters { other == shelter or (old @shelters).has(other) }

  if @admits(shelter) { @shelters.add(shelter) }
}

// Whether these are the same route's stops later on. A stop stays, and so does a refusal.
pub spec fn Stops.follows(self, earlier: Stops) -> Bool {
  @limits == earlier.limits
    and (every shelter: Name {
      if earlier.shelters.has(shelter) { @shelters.has(shelter) }
    })
    and every shelter: Name {
      if @admits(shelter) { earlier.admits(shelter) }
    }
}

// The shelters that a route stops at. Other modules can't add one that the driver ruled out.
import ./loads { StopLimits }
import ./terms { Name }

pub type Stops { pub readonly limits: StopLimits, pub readonly shelters: Set<Name> = Set() }

pub fn Stops.new(limits: StopLimits) -> Stops { Stops { limits } }

// Whether a shelter is a stop, or could still become one.
pub fn Stops.admits(self, shelter: Name) -> Bool {
  @shelters.has(shelter) or (@shelters.size < @limits.most and @can_reach(shelter))
}

fn Stops.can_reach(self, shelter: Name) -> Bool {
  @limits.reachable is not some(names) or names.has(shelter)
}

pub fn Stops.add_if_admitted(edit self, shelter: Name) {
  if @admits(shelter) { @shelters.add(shelter) }
}

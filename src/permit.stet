// The channels that an antenna may use. Most antennas share theirs with many others.
import ./channels { Channel, Span }

// `allowed` is a set, as `channels.to_set` makes them, and has `count` channels.
pub type Permit {
  pub readonly allowed: List<Span>,
  pub readonly count: Int,
  pub readonly lock: Channel?,
}

pub fn Permit.new(take allowed: List<Span>, lock: Channel?) -> Permit {
  Permit { count: channels.count(allowed), allowed, lock }
}

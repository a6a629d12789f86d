// The channels that an antenna may use. Most antennas share theirs with many others.
import ./channels { Channel, Span }

// `allowed` has `count` channels.
pub type Permit {
  pub readonly allowed: List<Span>,
  pub readonly count: Int,
  pub readonly lock: Channel?,
}
  claim channels.is_set(@allowed)
  claim if @lock is some(lock) { channels.includes(@allowed, lock) }

pub fn Permit.new(take allowed: List<Span>, lock: Channel?) -> Permit {
  proved require channels.is_set(allowed)
  proved require if lock is some(channel) { channels.includes(allowed, channel) }

  Permit { count: channels.count(allowed), allowed, lock }
}

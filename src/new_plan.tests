import random
import ./samples

const three_antennas = """
  antenna a s 1-9 locked 5
  antenna b s 1-3,7-9
  antenna c s 1-9
  apart a b 3
  apart c b 1
  apart b c 2
  """

fn verdict(plan_file: Str, network_file: Str = three_antennas) -> Text {
  network = Network.parse(network_file)
  check(PlanFile.parse(plan_file, network), network) catch mistake { return mistake.message }
  "accepted"
}

test verdict {
  "channel c 4\nchannel b 2\nchannel a 5\nend" => "accepted"
  "channel a 5\nblocked b\nblocked c by\nend"  => "accepted"
  "channel a 5\nblocked b\nblocked d\nend"     => "the network has no antenna named d"
  "channel a 5\nblocked b by c=1\nend"         => "antenna c isn't listed"
  "channel a 5\nblocked b\nblocked b\nend"     => "antenna b is listed twice"
  "blocked a\nblocked b\nblocked c\nend"       => "a is blocked here, but is locked to 5"
  "channel a 4\nblocked b\nblocked c\nend"     => "a is on channel 4 here, but is locked to 5"
  "channel a 5\nblocked b\nchannel c 10\nend"  => "c is on channel 10 here, but isn't allowed it"
  "channel a 5\nchannel b 3\nblocked c\nend"   => "a and b aren't 3 apart here"
  "channel a 5\nchannel b 2\nchannel c 3\nend" => "b and c aren't 2 apart here"
  "channel a 5\nblocked b\nblocked c\n"        => "the plan has no 'end' line, so it may be cut short"
}

test "a new plan is accepted exactly if it keeps every separation, channel and lock" (seed: u32) {
  sample = samples.sample(seed).scaled(samples.any_scale(seed))
  var rng = random.new(seed), tuned = sample.any_safe_channels(edit rng)
  expect verdict(sample.plan_file(tuned, tuned), sample.file()) == "accepted"

  (id, other) = (rng.below(tuned.size), rng.below(tuned.size))
  mast = sample.masts[id]
  tuned[id] = tuned[other]
  is_safe = (mast.lock is none or tuned[id] == mast.lock)
    and if tuned[id] is some(channel) {
      mast.allowed.has(channel) and sample.fits(tuned, id, channel)
    } else {
      true
    }

  said = verdict(sample.plan_file(tuned, tuned), sample.file())
  expect if is_safe { said == "accepted" } else { said.words().has(mast.name) }
}

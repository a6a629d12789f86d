import random
import ./dials { channels_of }
import ./network { Network }
import ./samples
import ./tuning { Dial }

test "it finds every clash, and the links of all who may be retuned" (seed: u32) {
  sample = samples.sample(seed).scaled(samples.any_scale(seed))
  network = Network.parse(sample.file())
  var rng = random.new(seed)
  dials = sample.masts.map(mast => match rng.below(12) {
    0 => Dial.undecided
    1 => Dial.off
    else => Dial.on(mast.allowed[rng.below(mast.allowed.size)])
  })

  tuned = Tuning.filled_by(dials.size, network.roster.lowest_channel(), id => dials[id])
  survey = Survey.new(network.separations, tuned)
  whole = Graph.new(dials.size, network.separations)
  everyone = List.filled_by(dials.size, id => Id(id))
  expect survey.clashing
    == everyone.filter(id => dials[id] is :on(own) and not sample.fits(channels_of(tuned), id, own))

  causes = tuned.undecided() + survey.clashing
  for id in everyone {
    links = whole.links(id).sorted()
    if dials[id] is :off or causes.has(id) or links.any(link => causes.has(link.neighbor)) {
      expect survey.graph.links(id).sorted() == links
    }
  }
}

import ./samples

fn planned(file: Str) -> Text { plan_all(Network.parse(file)).pieces.join("") }

test "a plan keeps every rule, and lists exactly the blockers and the sites" (seed: u32) {
  sample = samples.sample(seed)
  file = planned(sample.file())
  tuned = samples.channels_in(file)
  expect sample.is_sound(tuned)
  expect file == sample.plan_file(tuned)
}

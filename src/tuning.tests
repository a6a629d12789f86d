// Channels on both sides of each end of the codes.
const base: Channel = 1000

const dials: [Dial] = [
  :off,
  :undecided,
  :on(0),
  :on(999),
  :on(1000),
  :on(1252),
  :on(1253),
  :on(9999),
]

type Pick = Int where 0 <= it < 8

fn ids_of(size: Size, is_wanted: fn(Int) -> Bool) -> List<Id> {
  List.filled_by(size, id => Id(id)).filter(id => is_wanted(id))
}

test "it agrees with a plain list" (picks: List<Pick>, edits: List<(u8, Pick)>) {
  first = picks.repeat(5).map(pick => dials[pick]) + [Dial.off]
  before = Tuning.filled_by(first.size, base, id => first[id])
  var tuning = copy before, model = copy first
  for (place, pick) in edits {
    tuning.set(Id(Int(place) % model.size), dials[pick])
    model[Int(place) % model.size] = dials[pick]
  }

  expect List.filled_by(model.size, id => tuning.dial(Id(id))) == model
  expect tuning.undecided() == ids_of(model.size, id => model[id] is :undecided)
  expect tuning.untuned() == ids_of(model.size, id => model[id] is not :on(_))
  expect tuning.changed_from(before) == ids_of(model.size, id => {
    model[id] != first[id] and (model[id] is :on(_) or first[id] is :on(_))
  })
}

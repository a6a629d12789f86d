// Names that are all one byte, apart from one place, often agree at both ends. A byte of 0 looks
// like the padding of a shorter name.
type Length = Int where 1 <= it <= 27
type Place = Int where 0 <= it < 27
data Draft { length: Length, place: Place, is_zero: Bool }

fn name_of(draft: Draft) -> List<u8> {
  List.filled_by(draft.length, at => if at == draft.place {
    'x'
  } else if draft.is_zero {
    0
  } else {
    'a'
  })
}

test "it agrees with a plain list" (drafts: List<Draft>) {
  all = drafts.map(draft => name_of(draft))
  var names = Names.new(all.size), model = List<List<u8>>()
  for name in all {
    expect names.find(Key.new(name)).map(number => Int(number)) == model.find(name)
    expect names.add(Key.new(name)) == not model.has(name)
    model.push_unique(name)
  }
}

test "names that differ in one byte, or only in length, are told apart" {
  var all = Set<List<u8>>()
  for length in 1..28 {
    for place in 0..27 {
      for is_zero in [false, true] { all.add(name_of(Draft { length, place, is_zero })) }
    }
  }

  listed = all.keys()
  var names = Names.new(listed.size)
  for name in listed { expect names.add(Key.new(name)) }
  for number, name in listed { expect names.find(Key.new(name)) == u32(number) }
}

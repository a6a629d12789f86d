// Reads files that have no mistake, a word at a time. Nothing here calls the real readers' code.

fn statements(file: [u8]) -> List<List<Text>> {
  file.utf8_lossy().split('\n').map(line => {
    (kept, _) = line.cut('#')
    kept.replace("\t", " ").replace("\r", " ").split(' ').filter_map(word => {
      if word.is_empty() { none } else { "{word}" }
    })
  })
}

fn number(digits: Str) -> Int { digits.to_int() else panic("not a number") }

// `allowed` has each range as the file gives it.
pub data Antenna { name: Text, site: Text, allowed: List<(Int, Int)>, lock: Int? }

pub fn antennas(file: [u8]) -> List<Antenna> {
  statements(file).filter_map(words => {
    ["antenna", name, site, ranges, ..] = words else return none
    allowed = ranges.split(',').map(range => {
      (low, high) = range.cut('-')
      (number(low), number(high else low))
    })

    Antenna { name, site, allowed, lock: words.get(5).map(lock => number(lock)) }
  })
}

pub fn separations(file: [u8]) -> List<(Text, Text, Int)> {
  statements(file).filter_map(words => {
    ["apart", first, second, gap] = words else return none
    (copy first, copy second, number(gap))
  })
}

// Returns the antennas that a plan lists, with their channels.
pub fn entries(file: [u8]) -> List<(Text, Int?)> {
  var found = List<(Text, Int?)>()
  for words in statements(file) {
    if words is ["channel", name, channel] { found.push((name, number(channel))) }
    if words is ["blocked", name, ..] { found.push((name, none)) }
  }

  found
}

import ./plain_rollout
import ./samples

const odd_names = "antenna a hill 1\nantenna moves hill 1\nantenna b, town: 1"

test "each kind of line and task is read, whatever the names are" {
  file = """
    retire gone
    stage 1
    visit hill: a pauses, moves moves from 1 to 2
    visit town:: b, loses 3  # done on Monday

    stage 2
    visit hill: a resumes on 4, moves pauses
    later town:: b, gets 5
    end
    """
  edited = each("", "\u{feff}") + file.replace("\n", each("\n", "\r\n"))
  expect parse(edited, Network.parse(odd_names)) == Listing {
    retired: [copy "gone".bytes],
    visits: [
      Task { antenna: 0, is_pause: true },
      Task { antenna: 1, was: 1, now: 2 },
      Task { antenna: 2, was: 3 },
      Task { antenna: 0, now: 4 },
      Task { antenna: 1, is_pause: true },
    ],
    later: [Task { antenna: 2, now: 5 }],
  }
}

fn mistake_in(file: Str) -> Text {
  _ = parse(file, Network.parse(odd_names)) catch mistake {
    return if mistake.line is some(line) { "{line}: {mistake.message}" } else { mistake.message }
  }

  "none"
}

test mistake_in {
  "end"                               => "none"
  ""                                  => "the work order has no 'end' line, so it may be cut short"
  "later hill: a gets 1\n"            => "the work order has no 'end' line, so it may be cut short"
  "end\nlater hill: a gets 1"         => "the work order goes on after its 'end' line"
  "channel a 1"                       => "1: expected 'retire', 'stage', 'visit', 'later' or 'end', but found 'channel'"
  "stage 1\nvisit hill: c gets 1"     => "2: the network has no antenna named c"
  "visit hill: a gets 1,"             => "1: expected an antenna's name"
  "visit hill: a gets 1 moves gets 2" => "1: expected the end of the line, but found 'moves'"
  "visit hill: a moves to 1"          => "1: expected 'from', but found 'to'"
  "visit hill: a has 1"               =>
    "1: expected 'gets', 'loses', 'moves', 'pauses' or 'resumes', but found 'has'"
}

test "a work order that's cut anywhere is refused" (seed: u32, place: u16) {
  change = samples.any_change(seed)
  network = Network.parse(change.sample.file())
  (file, _) = plain_rollout.work_order(change, change.any_sites(seed))
  expect samples.passes(() => _ = parse(file, network))
  expect parse(file.bytes[..place % (file.size - 1)], network) fails Mistake { .. }
}

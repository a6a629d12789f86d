// Reads a work order back.
import ./channels { Channel }
import ./lines { Mistake, Reader }
import ./network { Network }
import ./roster { Id }

// A job or a pause, as its line has it. A pause doesn't say which channel its antenna was on.
pub data Task { antenna: Id, was: Channel? = none, now: Channel? = none, is_pause: Bool = false }

// Each list is in the file's order. The retired antennas' names are as they were printed.
pub data Listing { retired: List<List<u8>> = [], visits: List<Task> = [], later: List<Task> = [] }

// Fails with the file's mistake.
pub fn parse(file: [u8], network: Network) -> Listing {
  var pieces = lines.pieces(file), listing = Listing {}, has_ended = false
  for edit reader in pieces {
    while reader.next_line() is some(keyword) {
      if has_ended {
        fail Mistake { message: "the work order goes on after its 'end' line" }
      }

      match keyword {
        "retire" => listing.retired.push(reader.word("an antenna's name"))
        "stage" => _ = reader.number("a stage")
        "visit" => read_tasks(edit reader, network, edit listing.visits)
        "later" => read_tasks(edit reader, network, edit listing.later)
        "end" => has_ended = true
        else => fail reader.unexpected(keyword, "'retire', 'stage', 'visit', 'later' or 'end'")
      }

      reader.finish_line()
    }
  }

  if not has_ended {
    fail Mistake { message: "the work order has no 'end' line, so it may be cut short" }
  }

  listing
}

// … SITE: TASK, TASK
// A name can be any word, even `moves` or `a,`, so only a word's place says what it is.
fn read_tasks(edit reader: Reader, network: Network, edit tasks: List<Task>) {
  _ = reader.word("a site")
  loop {
    name = reader.word("an antenna's name")
    antenna = network.find(name)
      else fail reader.mistake("the network has no antenna named {name.utf8_lossy()}")
    (task, has_more) = read_task(edit reader, antenna)
    tasks.push(task)
    if not has_more { return }
  }
}

// Also returns true if a comma follows.
fn read_task(edit reader: Reader, antenna: Id) -> (Task, Bool) {
  verb = reader.word("a job")
  var was: Channel? = none
  match verb {
    "pauses" | "pauses," => return (Task { antenna, is_pause: true }, verb.ends_with(","))
    "gets" | "loses" => {}
    "resumes" => skip_word(edit reader, "on")
    "moves" => {
      skip_word(edit reader, "from")
      was = reader.number("a channel")
      skip_word(edit reader, "to")
    }
    else => fail reader.unexpected(verb, "'gets', 'loses', 'moves', 'pauses' or 'resumes'")
  }

  last = reader.word("a channel")
  channel = reader.parse_number(last.strip_suffix(",") else last, "a channel")
  task = if verb == "loses" {
    Task { antenna, was: channel }
  } else {
    Task { antenna, was, now: channel }
  }

  (task, last.ends_with(","))
}

fn skip_word(edit reader: Reader, expected: Str) {
  word = reader.word("'{expected}'")
  if word != expected { fail reader.unexpected(word, "'{expected}'") }
}

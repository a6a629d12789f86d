// Reads the files that the command line names.
import cli
import io
import ./failure { Failure, blame, unreadable }
import ./network { Network }
import ./order_lines { Listing }
import ./plan_file { PlanFile }
import ./source

pub fn check_not_overwritten(file: cli.File, out: cli.File?, what: Str) {
  target = out else return
  is_same = io.is_same_file(file.path(), target.path()) catch e { fail unreadable(e) }
  if is_same {
    fail Failure { trouble: :cant_start, message: "--out would overwrite {what}" }
  }
}

pub fn read_network(file: cli.File) -> Network {
  if source.read_in_place(file.path(), Network.read) is some(network) { return network }
  text = io.read(file.path()) catch e { fail unreadable(e) }
  blame(file, () => Network.parse(text))
}

pub fn read_plan(file: cli.File, network: Network) -> PlanFile {
  if source.read_in_place(file.path(), each => PlanFile.read(each, network)) is some(found) {
    return found
  }

  text = io.read(file.path()) catch e { fail unreadable(e) }
  blame(file, () => PlanFile.parse(text, network))
}

pub fn read_order(file: cli.File, network: Network) -> Listing {
  text = io.read(file.path()) catch e { fail unreadable(e) }
  blame(file, () => order_lines.parse(text, network))
}

// Plans and repairs from text to text, for tests.
import ./network { Network }
import ./plan_file { PlanFile }
import ./planner
import ./report { Method, Report }

// The fallback would keep the rules too, but mustn't hide a bug in the search from these tests.
pub fn text_of(report: Report, method: Method = :search) -> Text {
  if report.method != method { panic("the plan was made by the {report.method.name}") }
  pieces = List.filled_by(report.piece_count(), number => report.piece(number))
  (pieces.flatten() + report.ending().text).utf8_lossy()
}

pub fn planned(file: Str) -> Text { text_of(planner.plan_all(Network.parse(file))) }

pub fn repaired(file: Str, plan_file: Str) -> Text {
  network = Network.parse(file)
  text_of(planner.repair(network, PlanFile.parse(plan_file, network)))
}

pub fn revisits(plan_file: Str) -> List<Text> {
  plan_file.lines().filter_map(line => "{try line.strip_prefix("revisit ")}")
}

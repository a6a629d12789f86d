// Saves or prints a report, a work order or the plan that's on the air. A report's pieces are made
// as they're needed, so it's never all in memory.
import cores
import file_changes
import io
import parallel
import ./on_air { OnAir }
import ./report { Report }
import ./work_order { WorkOrder }

// Returns how many sites there are to revisit.
pub fn write(report: Report, out: Path?) -> Int {
  numbers = List.filled_by(report.piece_count(), number => Size(number))
  ending = report.ending()
  if out is some(path) and is_plain_file(path) {
    save(report, numbers, ending.text, path)
  } else {
    stream(report, numbers, ending.text, out)
  }

  ending.site_count
}

// A name that can't be looked up isn't plain, and it's left to `stream` to say what's wrong.
fn is_plain_file(path: Path) -> Bool {
  found = io.stat_no_follow(path) catch _ { return false }
  if found is some(stat) { stat.kind is :file } else { true }
}

// One core writes while the others make the next pieces.
fn save(report: Report, numbers: [Size], ending: [u8], path: Path) {
  file_changes.save_by_writer(path, (edit writer) => {
    writer = cores.fold(
      numbers,
      :in_order,
      writer.take(),
      number => report.piece(number),
      (edit so_far, take piece) => so_far.add(piece),
    )

    writer.add(ending)
  })
}

const pieces_at_once = 32

fn stream(report: Report, numbers: [Size], ending: [u8], out: Path?) {
  io.save_or_print(out, add => {
    for batch in numbers.chunks(pieces_at_once) {
      for piece in parallel.map(batch, number => report.piece(number)) { add(piece) }
    }

    add(ending)
  })
}

// Returns the summary.
pub fn write_order(order: WorkOrder, out: Path?) -> Text {
  written = order.written()
  io.save_or_print(out, add => add(written.text))
  take written.summary
}

pub fn write_on_air(live: OnAir, out: Path?) { io.save_or_print(out, add => add(live.text())) }

// Saves or prints a report. Its pieces are made as they're needed, so it's never all in memory.
import cores
import file_changes { Writer }
import io
import parallel
import ./report { Report }

// Returns how many sites there are to revisit.
pub fn write(report: Report, out: Path?) -> Int {
  numbers = List.filled_by(report.piece_count(), number => number)
  if out is some(path) and is_plain_file(path) {
    save(report, numbers, path)
  } else {
    stream(report, numbers, out)
  }
}

// A name that can't be looked up isn't plain, and it's left to `stream` to say what's wrong.
fn is_plain_file(path: Path) -> Bool {
  found = io.stat_no_follow(path) catch _ { return false }
  found is none or found is some(stat) and stat.kind is :file
}

data Saving { writer: Writer, site_count: Int = 0 }

// One core writes while the others make the next pieces.
fn save(report: Report, numbers: [Int], path: Path) -> Int {
  var site_count = 0
  file_changes.save_by_writer(path, (edit writer) => {
    saved = cores.fold(
      numbers,
      :in_order,
      Saving { writer: writer.take() },
      number => report.piece(number),
      (edit saving, take piece) => {
        saving.writer.add(piece.text)
        saving.site_count += piece.site_count
      },
    )

    site_count = saved.site_count
    writer = take saved.writer
  })

  site_count
}

const pieces_at_once = 32

fn stream(report: Report, numbers: [Int], out: Path?) -> Int {
  var site_count = 0
  io.save_or_print(
    out,
    add => for batch in numbers.chunks(pieces_at_once) {
      for piece in parallel.map(batch, number => report.piece(number)) {
        add(piece.text)
        site_count += piece.site_count
      }
    },
  )

  site_count
}

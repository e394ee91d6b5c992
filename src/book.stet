// The player's book, which has a line for each /learn and /ban of every game so far.
import io
import ./command { Mistake }
import ./lesson { Lesson }

// A missing book is empty.
pub fn read(path: Path) -> List<Lesson> {
  var lessons = List<Lesson>(), line_number = 0
  io.reader(path).each_line(line => {
    line_number += 1
    if lesson_on(line) is some(taught) { lessons.push(taught) }
  }) catch e {
    match e {
      io.Error { reason: :missing, .. } => {}
      io.Error(reason) => fail Mistake { message: "can't read the book {reason}" }
      Mistake(mistake) => fail Mistake {
        message: "\"{path}\", line {line_number}: {mistake.message}",
      }
    }
  }

  lessons
}

fn lesson_on(line: [u8]) -> Lesson? {
  text = command.decode(line)
  if text.is_blank() { return none }
  :teach(taught) = command.parse(text)
    else fail Mistake { message: "A book has only /learn and /ban lines." }

  taught
}

pub fn add(path: Path, taught: Lesson) {
  claim if succeeds { io.append_lines returned _ }

  io.append_lines(path, "{taught.line}\n") catch e {
    fail Mistake { message: "Nothing has changed, as I can't write to your book {e}." }
  }
}

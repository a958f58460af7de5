// What a put reads its grid from. A solver may write its next step over a file at any time.
import io

pub data Changed { name: Text }

pub Changed is Shown {
  fn text(self) -> LogLine {
    "the file {@name} changed while it was being read, so nothing was stored"
  }
}

// Standard input counts as a file if it's redirected from one.
pub type Input = file(io.File, when_opened: io.Stat) | piped

// Opens standard input if there's no path.
pub fn Input.open(path: Path?) -> Input {
  opened: io.File? = if path is some(named) { io.open(named) } else { io.open_stdin() }
  file = take opened else return :piped
  stat = file.stat()
  :file(file, stat)
}

pub fn Input.reader(self) -> io.Reader {
  if self is :file(file, _) { file.reader() } else { io.stdin() }
}

// Fails if it's a regular file whose size or modification time has changed since it was opened.
pub fn Input.check_unchanged(self) {
  if self is :file(file, when_opened) and when_opened.kind == :file and file.stat() != when_opened {
    fail Changed { name: file.name }
  }
}

// Boards for the tests.
import ./board { Board, Source }
import ./loading

pub fn load(text: Str) -> Board {
  var loader = loading.Loader.new()
  for index, line in text.lines() {
    loader.add_line(line, Source { file: "board", line: index + 1 })
  }

  loader.finish()
}

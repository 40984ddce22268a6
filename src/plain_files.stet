// Reading a file that anyone may have replaced with something else.
import io

// `io.read` alone would wait for a named pipe's writer. Saves and updates already refuse a pipe.
pub fn read(path: Path) -> List<u8> {
  found = io.stat(path) else fail io.error(path, :missing)
  match found.kind {
    :file => io.read(path)
    :folder => fail io.error(path, :is_folder)
    else => fail io.error(path, :not_file)
  }
}

// A buffer over a file or a pipe. io.Reader grows its own in steps and reads far ahead, which costs
// time and memory when there's one for each span of a file.
import io

// This many bytes stay in a core's cache between being read and being parsed.
const usual_buffer_size = 64 * 1024

// How far to read past the last byte that's certain to be needed. It's enough to end most rows.
const read_ahead = 512

// `position` is the offset in the file of `buffer[from]`, which is the first unread byte.
pub type Input {
  buffer: List<u8> = [],
  from: Size = 0,
  upto: Size = 0,
  pub readonly position: Size,
} where from <= upto <= buffer.size

pub fn Input.at(position: Size) -> Input { Input { position } }

pub fn Input.unread(self) -> [u8] { @buffer[@from..@upto] }

pub fn Input.skip(edit self, size: Size) {
  @from += size
  @position += size
}

// Adds to the unread bytes, or returns false if the file has ended. The caller expects to stop near
// the offset `until`. `read_at` fills a slice from an offset, or as much of it as the file has.
pub fn Input.read_more<E>(
  edit self,
  until: Size,
  read_at: fn(Size, edit [u8]) -> Size fails E,
) -> Bool fails E {
  kept = @upto - @from
  @buffer.copy_items(@from, 0, kept)
  (@from, @upto) = (0, kept)

  // Doubling what's kept stops a long line from being searched many times.
  end = max(min(until - @position, usual_buffer_size - read_ahead), 2 * kept) + read_ahead
  @buffer.grow_to(end, 0)
  @upto += read_at(@position + kept, edit @buffer[kept..end])
  @upto > kept
}

// Skips past the next LF, but gives up once it has reached the offset `until`.
pub fn Input.skip_line(
  edit self,
  until: Size,
  read_at: fn(Size, edit [u8]) -> Size fails io.Error,
) {
  while @position < until and @read_more(until, read_at) {
    if @unread().find('\n') is some(at) { return @skip(at + 1) }
    @skip(@unread().size)
  }
}

// Fills the slice, unless the file ends first. `size` is the size it had when it was opened, and
// whatever has been added since is left out.
pub fn read_file(file: io.File, size: Size, at: Size, edit into: [u8]) -> Size {
  wanted = min(into.size, size - at)
  if file.read_at(at, edit into[..wanted]) < wanted { fail file.error(:busy) }
  wanted
}

// Fills the slice, unless the stream ends first.
pub fn read_stream(edit reader: io.Reader, edit into: [u8]) -> Size {
  var filled: Size = 0
  while filled < into.size and reader.fill(1) > 0 {
    piece = reader.buffered().first_items(into.size - filled)
    into[filled..filled + piece.size].copy_from(piece)
    filled += piece.size
    reader.skip(piece.size)
  }

  filled
}

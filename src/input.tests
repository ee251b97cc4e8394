fn read_from(file: [u8], at: Size, edit into: [u8]) -> Size {
  piece = file[at..].first_items(into.size)
  into[..piece.size].copy_from(piece)
  piece.size
}

test "the unread bytes are the file's, however much is skipped between reads" (
  skips: List<u16>,
  until: u16,
) {
  file = List.filled_by(20_000, i => u8(i % 251))
  var input = Input.at(7)
  for size in skips {
    had = input.position + input.unread().size
    expect input.read_more(until, (at, edit into) => read_from(file, at, edit into))
      == (had < file.size)
    input.skip(Int(size) % (input.unread().size + 1))
    expect file[input.position..].starts_with(input.unread())
  }
}

test "a line that's far longer than the buffer takes few reads" {
  file = List.filled(16 * usual_buffer_size, u8('x'))
  var input = Input.at(0), reads = 0
  while input.read_more(0, (at, edit into) => read_from(file, at, edit into)) { reads += 1 }
  expect input.unread().size == file.size and reads <= 12
}

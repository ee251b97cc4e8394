// The bytes that some programs put at the start of a file, to say how it's encoded.

const utf8 = "\u{feff}"
pub const utf8_last_byte: u8 = 0xbf
pub const utf16: [[u8; 2]; 2] = [[0xff, 0xfe], [0xfe, 0xff]]

// Returns the text without the UTF-8 byte order mark that it may begin with.
pub fn strip(text: [u8]) -> [u8] { text.strip_prefix(utf8) else text }

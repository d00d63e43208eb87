// Puts a page's contents on one line of text. A backslash is \\, a newline is \n, and \xHH is any
// byte.

pub fn encode(contents: [u8]) -> Text {
  var line = "", at = 0
  while at < contents.size {
    (shown, size) = match contents.decode_char(at) {
      some(('\\', _)) => (`\\`, 1)
      some(('\n', _)) => (`\n`, 1)
      some((char, size)) if not char.is_unsafe_to_print() => ("{char}", size)
      else => ("\\x{Int(contents[at]).hex(2)}", 1)
    }

    line.add(shown)
    at += size
  }

  line
}

// Returns none if a backslash isn't followed by one of those.
pub fn decode(line: [u8]) -> List<u8>? {
  var contents = List<u8>(), at = 0
  while at < line.size {
    (byte, size) = match line[at..] {
      ['\\', '\\', ..] => (u8('\\'), 2)
      ['\\', 'n', ..] => (u8('\n'), 2)
      ['\\', 'x', high, low, ..] => (u8(16 * (try high.to_digit(16)) + (try low.to_digit(16))), 4)
      ['\\', ..] => return none
      else => (line[at], 1)
    }

    contents.push(byte)
    at += size
  }

  contents
}

test "any contents make one line, and read back" (contents: List<u8>) {
  line = encode(contents)
  expect decode(line) == contents and not line.has('\n') and not line.has('\r')
}

test "a stray backslash is refused" { expect decode(each(`a\`, `\t`, `\x4`, `\xzz`)) is none }

expect encode("gaze 4×4\n\\\r") == `gaze 4×4\n\\\x0d`
expect encode([0, 255]) == `\x00\xff`

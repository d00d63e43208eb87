// Puts a page's contents on one line of text. A backslash is \\, a newline is \n, and \xHH is any
// byte.

pub fn encode(contents: [u8]) -> Text {
  var line = "", at = 0
  while at < contents.size {
    (shown, size) = match contents.decode_char(at) {
      some(('\\', _)) => (`\\`, 1)
      some(('\n', _)) => (`\n`, 1)
      some((char, size)) if not char.is_unsafe_to_print() => ("{char}", size)
      else => ("\\x{Int(contents[at]).hex(2)}", 1)
    }

    line.add(shown)
    at += size
  }

  line
}

expect encode("gaze 4×4\n\\\r") == `gaze 4×4\n\\\x0d`
expect encode([0, 255]) == `\x00\xff`

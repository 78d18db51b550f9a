// Gets the text of either file ready for reading: its line breaks, and the rule for `#`.
import scan { Scanner }

pub const blanks = ascii_set(" \t")

// A file's text, in which every line ends with a line feed. The scanner only ends a comment at one.
// After any other line break, it would skip the lines that follow as if they were in the comment.
pub type Source { text: Text }

pub fn Source.new(text: Str) -> Source {
  var plain: Text = text.trim_prefix("\u{FEFF}")
  for line_break in ["\r\n", "\r", "\u{B}", "\u{C}", "\u{85}", "\u{2028}", "\u{2029}"] {
    plain = plain.replace(line_break, "\n")
  }

  Source { text: plain }
}

// A scanner takes any `#` between tokens for a comment, so a text with a misplaced one is refused
// before it's read. Checking later could blame a name that the sign had cut short.
pub fn Source.scanner(self) -> Scanner {
  input = scan.new(@text, scan.Comments { line: "#" })
  at = find_misplaced_sign(input.text) else return input
  advice = "take it out of a name or a value, or put a space on each side of it to start a comment"
  fail input.error_at(at, "misplaced '#': {advice}")
}

// Finds the first `#` that's outside quoted text and comments, and can't start a comment.
fn find_misplaced_sign(text: Str) -> Size? {
  var line_start = 0, is_quoted = false, is_comment = false
  for at, byte in text.bytes {
    match byte {
      '\n' => {
        line_start = at + 1
        is_quoted = false
        is_comment = false
      }
      '"' => is_quoted = not is_quoted
      '#' if not is_quoted and not is_comment => {
        if not starts_comment(text.bytes[line_start..at], text.bytes[at + 1..]) { return at }
        is_comment = true
      }
      else => {}
    }
  }

  none
}

// Whether a `#` starts a comment, given what's before it on its line and what follows it.
fn starts_comment(before: [u8], after: [u8]) -> Bool {
  if before.all(byte => blanks.has(byte)) { return true }
  blanks.has(before[before.size - 1]) and after.first() is not some('0'..='9')
}

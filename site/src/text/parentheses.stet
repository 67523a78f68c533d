// Finds a text's parentheses.

// The bytes at which the inside of each begins and ends, in order. A bracket that has no partner in
// its paragraph is passed over.
pub fn parentheses_in(text: Str) -> List<(Int, Int)> {
  var found = List<(Int, Int)>(), open = List<Int>(), is_line_blank = false
  for at, byte in text.bytes {
    match byte {
      '(' => open.push(at + 1)
      ')' => if open.pop() is some(start) { found.push((start, at)) }
      '\n' if is_line_blank => open.clear()
      else => {}
    }

    is_line_blank = byte == '\n' or is_line_blank and byte.is_space()
  }

  found.sorted()
}

expect parentheses_in("1) a (b (c)) :( d\n \ne) (f\ng)") == [(6, 11), (9, 10), (24, 27)]

// Keeps right-to-left text from reordering the rest of its line, in a viewer that follows Unicode's
// rules of direction (UAX 9).
import unicode

const left_to_right_mark = "\u{200e}"
const first_strong_isolate = "\u{2068}"
const end_of_isolate = "\u{2069}"

// Wraps text in invisible characters. The isolate lets it read in its own direction, and move
// nothing outside it. The marks keep the line left to right for a viewer that ignores isolates,
// as some do when they take a line's direction from its first letter.
pub fn isolated(text: Str) -> Text {
  "{left_to_right_mark}{first_strong_isolate}{text}{end_of_isolate}{left_to_right_mark}"
}

pub fn has_right_to_left(text: Str) -> Bool { text.chars.any(is_right_to_left) }

// These are Unicode's classes R and AL, which the unicode package doesn't give.
fn is_right_to_left(char: Char) -> Bool {
  is_in_right_to_left_block(Int(char))
    and unicode.category(char) != :nonspacing_mark
    and not is_weak_or_neutral(Int(char))
}

// Unicode keeps these for right-to-left scripts, including those that it has yet to add.
fn is_in_right_to_left_block(code: Int) -> Bool {
  code is 0x590..=0x8ff | 0xfb1d..=0xfdff | 0xfe70..=0xfeff | 0x10800..=0x10fff | 0x1e800..=0x1efff
}

// The digits, signs and symbols in those blocks that have no direction of their own, as of Unicode
// 15. A later one is isolated needlessly, which doesn't change how its row looks.
fn is_weak_or_neutral(code: Int) -> Bool {
  code is 0x600..=0x607 | 0x609..=0x60a | 0x60c | 0x60e..=0x60f | 0x660..=0x66c | 0x6dd..=0x6de
    or code is 0x6e9 | 0x6f0..=0x6f9 | 0x7f6..=0x7f9 | 0x890..=0x891 | 0x8e2 | 0xfb29
    or code is 0xfd3e..=0xfd4f | 0xfdcf..=0xfdef | 0xfdfd..=0xfdff | 0xfeff | 0x1091f
    or code is 0x10b39..=0x10b3f | 0x10d30..=0x10d39 | 0x10e60..=0x10e7e | 0x1eef0..=0x1eef1
}

// Lengths are whole sixteenths of an inch, the finest mark on a tailor's tape, so nothing is ever
// rounded.

pub const inch = 16

// Nobody moves a seam, or leaves cloth in one, by more than this. A larger figure is a slip.
pub const longest = 4 * inch

pub type Length = Int where 0 <= it <= longest

// Unicode has no sixteenths, so they're built around its fraction slash.
const over = "\u{2044}"

const fractions: List<Text> = [
  "", "¹{over}₁₆", "⅛", "³{over}₁₆", "¼", "⁵{over}₁₆", "⅜", "⁷{over}₁₆",
  "½", "⁹{over}₁₆", "⅝", "¹¹{over}₁₆", "¾", "¹³{over}₁₆", "⅞", "¹⁵{over}₁₆",
]

// Writes a length as it's printed, such as "1⅜".
pub fn show(sixteenths: Int) -> Text {
  sign = if sixteenths < 0 { "−" } else { "" }
  (whole, part) = (sixteenths.abs() / inch, sixteenths.abs() % inch)
  if whole == 0 and part > 0 { return "{sign}{fractions[part]}" }
  "{sign}{whole}{fractions[part]}"
}

pub fn show_signed(sixteenths: Int) -> Text {
  if sixteenths > 0 { "+{show(sixteenths)}" } else { show(sixteenths) }
}

// Writes a length as it's typed, such as "1 3/8".
pub fn spell(length: Length) -> Text {
  claim result == spelled(length)

  whole = length / inch
  var top = length % inch, bottom = inch
  if top == 0 { return "{whole}" }
  while top % 2 == 0 {
    invariant top > 0
      and ((bottom == 16 and top == length % inch)
        or (bottom == 8 and 2 * top == length % inch)
        or (bottom == 4 and 4 * top == length % inch)
        or (bottom == 2 and 8 * top == length % inch))

    (top, bottom) = (top / 2, bottom / 2)
  }

  prove "{top}/{bottom}" == spelled_part(length % inch) by { cases length % inch }
  if whole == 0 { "{top}/{bottom}" } else { "{whole} {top}/{bottom}" }
}

pub spec fn spelled(length: Length) -> [u8] {
  claim is_figure(result)

  whole = [u8('0' + length / inch)]
  if length % inch == 0 { return whole }
  if length < inch { spelled_part(length) } else { whole + " " + spelled_part(length % inch) }
}

spec fn spelled_part(sixteenths: Int) -> [u8] {
  claim is_figure(result)

  match sixteenths {
    1 => "1/16"
    2 => "1/8"
    3 => "3/16"
    4 => "1/4"
    5 => "5/16"
    6 => "3/8"
    7 => "7/16"
    8 => "1/2"
    9 => "9/16"
    10 => "5/8"
    11 => "11/16"
    12 => "3/4"
    13 => "13/16"
    14 => "7/8"
    else => "15/16"
  }
}

// It begins and ends with a digit, and has only digits, spaces and slashes.
pub spec fn is_figure(text: [u8]) -> Bool {
  text.size > 0
    and text[0].is_digit()
    and text[text.size - 1].is_digit()
    and every byte in text { byte is '0'..='9' | ' ' | '/' }
}

// Reads "3/8", "1 1/2", "2", ".25", "1½", or a count of eighths, quarters or halves such as "3e".
pub fn read(typed: Str) -> Length? {
  claim every length: Length {
    if typed == spelled(length) { result == length }
  }

  text = without_unit(typed.trim())
  length =
    read_counted(text) else read_printed(text) else read_fraction(text) else read_decimal(text)
  Length.of(try length)
}

fn without_unit(text: Str) -> Str {
  claim if is_figure(text) { result == text }

  for unit in ["\"", "\u{2033}", "”", "inches", "inch"] {
    if text.strip_suffix(unit) is some(figure) { return figure.trim() }
  }

  text
}

fn read_counted(text: Str) -> Int? {
  claim if is_figure(text) { result is none }

  for (letter, size) in [("e", 2), ("q", 4), ("h", 8)] {
    count = text.strip_suffix(letter) else continue
    if count.is_empty() { return size }

    // "1h" might be one half or one and a half, and "2h" is no clearer, so neither is read.
    length = size * try digits(count)
    if size < length < inch { return length }
  }

  none
}

fn read_printed(text: Str) -> Int? {
  claim if is_figure(text) { result is none }

  for part in 1..inch {
    whole = text.strip_suffix(fractions[part]) else continue
    if whole_inches(whole.trim()) is some(length) { return length + part }
  }

  none
}

fn read_fraction(text: Str) -> Int? {
  claim every length: Length {
    if text == spelled(length) {
      if length % inch == 0 { result is none } else { result == Int(length) }
    }
  } by {
    cases length
  }

  (before, some(below)) = text.cut('/') else return none
  (whole, above) = match before.cut_last(' ') {
    (first, some(second)) => (first.trim(), second)
    (only, none) => ("", only)
  }

  (top, bottom) = (try digits(above), try digits(below))

  // "11/4" is far likelier to be 1 1/4 without its space than eleven quarters.
  if not 0 < top < bottom or inch % bottom != 0 { return none }
  (try whole_inches(whole)) + top * (inch / bottom)
}

fn read_decimal(text: Str) -> Int? {
  claim if text.size == 1 and text[0].is_digit() { result == inch * (text[0] - '0') }

  (whole, some(places)) = text.cut('.') else return inch * try digits(text)
  part = inch * try digits(places)
  scale = 10.pow(places.size)
  if part % scale != 0 { return none }
  (try whole_inches(whole)) + part / scale
}

fn whole_inches(text: Str) -> Int? {
  if text.is_empty() { 0 } else { inch * try digits(text) }
}

// Four digits are enough for the longest figure that can be right, which is in ".0625".
fn digits(text: Str) -> Int? {
  if text.size > 4 { none } else { text.parse_digits(10) }
}

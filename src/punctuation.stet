// Says what the characters between a label's words mean for its entries.

import ./characters {
  char_before, has_closing_before, has_opening_at, is_between_characters, is_between_digits,
  is_closing_bracket, is_dash, is_divider, is_opening_bracket, is_period, is_white_space, kind_of,
  read_char,
}

// A `stop` is a period, a dash or a colon that parts entries. A `divider` is a sign only where it
// counts as a comma. A `digit_comma` parts no entries, but a scan counts it like any other.
// `mark` is a may-contain mark, and `closing` has the offset just after its bracket.
pub type Sign = comma | digit_comma | divider | stop | mark | opening | closing(Size)

// Returns the sign that starts at this byte, which isn't in a word.
pub fn sign_at(label: Str, at: Size, is_one_to_a_line: Bool) -> Sign? {
  claim if result is some(:opening) { has_opening_at(label, at) }
  claim if result is some(:closing(end)) {
    has_closing_before(label, end)
      and at < end <= label.size
      and is_between_characters(label, at)
      and is_between_characters(label, end)
      and every i in at + 1..end { not is_between_characters(label, i) }
  }

  c = try read_char(label, at)
  after = at + c.utf8_size()
  match c {
    ' ' => none
    _ if is_opening_bracket(c) => :opening
    _ if is_closing_bracket(c) => :closing(after)
    '±' => :mark
    '+' if label.get(after) == '/' and has_dash_at(label, after + 1) => :mark
    ',' if is_between_digits(label, at) => :digit_comma
    ':' if is_between_digits(label, at) => none
    ':' | '：' => :stop
    _ if kind_of(c) == :comma => :comma
    _ if is_one_to_a_line and is_divider(c) => :divider
    _ if not is_white(read_char(label, after)) => none
    _ if is_period(c) or (is_dash(c) and is_white(char_before(label, at))) => :stop
    else => none
  }
}

fn has_dash_at(label: Str, at: Int) -> Bool { read_char(label, at) is some(c) and is_dash(c) }

fn is_white(neighbor: Char?) -> Bool { neighbor is some(c) and is_white_space(c) }

// Why the spaces around a condition don't depend on the name that ends its line.
part of syntax

// Unicode's White_Space characters.
spec fn is_space_code(code: Int) -> Bool {
  9 <= code <= 13
    or 0x2000 <= code <= 0x200a
    or code is 0x20 | 0x85 | 0xa0 | 0x1680 | 0x2028 | 0x2029 | 0x202f | 0x205f | 0x3000
}

spec fn begins_with_space(text: [u8]) -> Bool {
  text.size > 0 and utf8_whole(text, 0) and is_space_code(utf8_point(text, 0))
}

// How many bytes of spaces the text begins with.
spec fn spaces_size(text: [u8]) -> Int {
  claim 0 <= result <= text.size
  decreases text.size

  if begins_with_space(text) {
    utf8_width(text[0]) + spaces_size(text[utf8_width(text[0])..])
  } else {
    0
  }
}

spec fn begins_with_if(text: [u8]) -> Bool {
  bracket = spaces_size(text)
  if bracket == text.size or text[bracket] != '[' { return false }

  word = bracket + 1 + spaces_size(text[bracket + 1..])
  word + 2 <= text.size
    and text[word] == 'i'
    and text[word + 1] == 'f'
    and (word + 2 == text.size or spaces_size(text[word + 2..]) > 0)
}

// Where `read_condition` looks for its bracket.
spec fn bracket_at(text: [u8]) -> Int {
  if begins_with_if(text) { spaces_size(text) } else { 0 }
}

// The two are the same as far as the end of an arrow, or a tilde, which is at `sign`.
spec fn agree_to(one: [u8], other: [u8], sign: Int) -> Bool {
  0 <= sign < min(one.size, other.size)
    and one[sign] is '>' | '~'
    and every at in 0..=sign { one[at] == other[at] }
}

proof fn same_spaces(one: [u8], other: [u8], sign: Int) {
  require agree_to(one, other, sign)
  claim spaces_size(one) == spaces_size(other) and spaces_size(one) <= sign
  decreases sign

  if begins_with_space(one) {
    width = utf8_width(one[0])
    same_spaces(one[width..], other[width..], sign - width)
  }
}

proof fn same_opening(one: [u8], other: [u8], sign: Int) {
  require agree_to(one, other, sign)
  claim begins_with_if(one) == begins_with_if(other)
  claim spaces_size(one) == spaces_size(other) and spaces_size(one) <= sign

  // Each of the three runs of spaces ends before the sign.
  same_spaces(one, other, sign)
  bracket = spaces_size(one)
  if one[bracket] == '[' {
    same_spaces(one[bracket + 1..], other[bracket + 1..], sign - bracket - 1)
    word = bracket + 1 + spaces_size(one[bracket + 1..])
    if one[word] == 'i' and one[word + 1] == 'f' {
      same_spaces(one[word + 2..], other[word + 2..], sign - word - 2)
    }
  }
}

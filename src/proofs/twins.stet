// Why a line's conditions don't depend on the name that ends it, be it a jump, a choice or an
// entry.
part of syntax

spec fn is_trimmed_at_end(text: [u8]) -> Bool { text.size == 0 or not is_gap(text[text.size - 1]) }

// The two are the same as far as the end of an arrow, or a tilde, and then have these two endings.
spec fn are_twins(one: [u8], other: [u8], ending: [u8], new_ending: [u8]) -> Bool {
  at = one.size - ending.size
  at >= 1
    and one[at - 1] is '>' | '~'
    and one[at..] == ending
    and other == one[..at] + new_ending
    and is_trimmed_at_end(ending)
    and is_trimmed_at_end(new_ending)
}

// These three say what `read_conditions` does, a condition at a time.
spec fn has_good_conditions(text: Str) -> Bool {
  decreases text.size

  read_condition(text) returns (_, rest)
    and (not opens_condition(rest) or has_good_conditions(rest))
}

spec fn tests_in(text: Str) -> [Test] {
  decreases text.size

  if read_condition(text) returns (tests, rest) {
    if opens_condition(rest) { tests + tests_in(rest) } else { tests }
  } else {
    []
  }
}

spec fn after_conditions(text: Str) -> Str {
  decreases text.size

  if read_condition(text) returns (_, rest) {
    if opens_condition(rest) { after_conditions(rest) } else { rest }
  } else {
    text
  }
}

// Trimming takes off just the gaps at each end.
proof fn trims_to(text: [u8], start: Int, end: Int) {
  require 0 <= start < end <= text.size, not is_gap(text[start]), not is_gap(text[end - 1])
  require every at in 0..text.size { start <= at < end or is_gap(text[at]) }
  claim text.trim() == text[start..end]
}

spec fn is_suffix(text: [u8], ending: [u8]) -> Bool {
  ending.size <= text.size and text[text.size - ending.size..] == ending
}

proof fn trim_leaves_suffix(text: [u8]) {
  claim if is_trimmed_at_end(text) { is_suffix(text, text.trim()) }
}

proof fn conditions_leave_suffix(text: Str) {
  claim if is_trimmed_at_end(text) { is_suffix(text, after_conditions(text)) }
  decreases text.size

  if text.bytes[bracket_at(text)..].strip_prefix("[") is some(opened)
      and opened.cut(']').1 is some(closed) {
    trim_leaves_suffix(closed)
  }

  if read_condition(text) returns (_, rest) and opens_condition(rest) {
    conditions_leave_suffix(rest)
  }
}

proof fn trimmed_twins(one: [u8], other: [u8], ending: [u8], new_ending: [u8]) {
  require are_twins(one, other, ending, new_ending)
  claim are_twins(one.trim(), other.trim(), ending, new_ending)
}

proof fn twin_condition(one: Str, other: Str, ending: [u8], new_ending: [u8]) {
  require are_twins(one, other, ending, new_ending)
  claim if read_condition(one) returns (tests, rest) and rest.size > ending.size {
    read_condition(other) returns (new_tests, new_rest)
      and new_tests == tests
      and are_twins(rest, new_rest, ending, new_ending)
  }

  same_opening(one, other, one.size - ending.size - 1)
  start = bracket_at(one) + 1
  if one.bytes[start - 1] == '['
      and one.bytes[start..].find(']') is some(close)
      and start + close + 1 < one.size - ending.size {
    prove other.bytes[start..].find(']') == close
    prove other.bytes[start..][..close] == one.bytes[start..][..close]
    end = start + close + 1
    trimmed_twins(one.bytes[end..], other.bytes[end..], ending, new_ending)
  }
}

proof fn twin_conditions(one: Str, other: Str, ending: [u8], new_ending: [u8]) {
  require are_twins(one, other, ending, new_ending)
  claim if has_good_conditions(one) and after_conditions(one).size > ending.size {
    has_good_conditions(other)
      and tests_in(other) == tests_in(one)
      and are_twins(after_conditions(one), after_conditions(other), ending, new_ending)
  }

  decreases one.size

  twin_condition(one, other, ending, new_ending)
  if read_condition(one) returns (_, rest) {
    conditions_leave_suffix(rest)
    if rest.size > ending.size and read_condition(other) returns (_, new_rest) {
      same_opening(rest, new_rest, rest.size - ending.size - 1)
      if opens_condition(rest) { twin_conditions(rest, new_rest, ending, new_ending) }
    }
  }
}

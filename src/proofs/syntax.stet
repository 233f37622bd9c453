// Why a line whose name is replaced reads as the same line with the new name.
part of syntax

// It has none of the bytes by which a line is taken apart.
spec fn is_plain(name: [u8]) -> Bool {
  name.size > 0 and every byte in name {
    not is_gap(byte) and byte != '[' and byte != ']' and byte != '>' and byte != '='
  }
}

const signs: List<Char> = [' ', '\t', '\n', '\r', '\x0c', '[', ']', '>', '=']
const signs_in_names: List<Char> = signs.filter(c => is_name_char(c))

proof fn signs_are_not_in_names() {
  claim every c in signs { not is_name_char(c) }

  prove signs_in_names.is_empty()
}

proof fn name_is_plain(name: Str) {
  require is_name(name)
  claim is_plain(name)

  signs_are_not_in_names()
  prove every at in 0..name.size {
    if name[at] < 128 { utf8_chars(name).has(name[at]) }
  } by {
    utf8_chars_cut(name, at)
  }
}

// The two are the same up to their last arrows, after which they have these two endings.
spec fn share_stem(one: [u8], other: [u8], ending: [u8], new_ending: [u8]) -> Bool {
  at = one.size - ending.size
  at >= 2
    and one[at - 2] == '-'
    and one[at - 1] == '>'
    and one[at..] == ending
    and other == one[..at] + new_ending
    and has_no_arrow(ending)
    and has_no_arrow(new_ending)
}

spec fn has_no_arrow(text: [u8]) -> Bool {
  every at in 1..text.size { text[at - 1] != '-' or text[at] != '>' }
}

spec fn is_trimmed_at_end(text: [u8]) -> Bool { text.size == 0 or not is_gap(text[text.size - 1]) }

spec fn are_twins(one: [u8], other: [u8], ending: [u8], new_ending: [u8]) -> Bool {
  share_stem(one, other, ending, new_ending)
    and is_trimmed_at_end(ending)
    and is_trimmed_at_end(new_ending)
}

// Trimming takes off just the gaps at each end.
proof fn trims_to(text: [u8], start: Int, end: Int) {
  require 0 <= start < end <= text.size, not is_gap(text[start]), not is_gap(text[end - 1])
  require every at in 0..text.size { start <= at < end or is_gap(text[at]) }
  claim text.trim() == text[start..end]
}

proof fn trimmed_twins(one: [u8], other: [u8], ending: [u8], new_ending: [u8]) {
  require are_twins(one, other, ending, new_ending)
  claim are_twins(one.trim(), other.trim(), ending, new_ending)
}

proof fn trim_adds_no_arrow(text: [u8]) {
  claim if has_no_arrow(text) { has_no_arrow(text.trim()) }
}

proof fn twin_condition(one: Str, other: Str, ending: [u8], new_ending: [u8]) {
  require are_twins(one, other, ending, new_ending)
  claim if read_condition(one) returns (tests, rest) and not has_no_arrow(rest) {
    read_condition(other) returns (new_tests, new_rest)
      and new_tests == tests
      and are_twins(rest, new_rest, ending, new_ending)
  }

  same_opening(one, other, one.size - ending.size - 1)
  start = bracket_at(one) + 1
  if one.bytes[start - 1] == '[' and one.bytes[start..].find(']') is some(close) {
    end = start + close + 1
    trim_adds_no_arrow(one.bytes[end..])
    if end <= one.size - ending.size - 2 {
      prove other.bytes[start..].find(']') == close
      prove other.bytes[start..][..close] == one.bytes[start..][..close]
      trimmed_twins(one.bytes[end..], other.bytes[end..], ending, new_ending)
    } else {
      prove has_no_arrow(one.bytes[end..])
    }
  }
}

// These three say what `read_conditions` does, a condition at a time.
spec fn has_good_conditions(text: Str) -> Bool {
  decreases text.size

  read_condition(text) returns (_, rest)
    and (not opens_condition(rest) or has_good_conditions(rest))
}

spec fn tests_in(text: Str) -> [Test] {
  decreases text.size

  if read_condition(text) returns (tests, rest) {
    if opens_condition(rest) { tests + tests_in(rest) } else { tests }
  } else {
    []
  }
}

spec fn after_conditions(text: Str) -> Str {
  decreases text.size

  if read_condition(text) returns (_, rest) {
    if opens_condition(rest) { after_conditions(rest) } else { rest }
  } else {
    text
  }
}

proof fn twin_conditions(one: Str, other: Str, ending: [u8], new_ending: [u8]) {
  require are_twins(one, other, ending, new_ending)
  claim if has_good_conditions(one) and not has_no_arrow(after_conditions(one)) {
    has_good_conditions(other)
      and tests_in(other) == tests_in(one)
      and are_twins(after_conditions(one), after_conditions(other), ending, new_ending)
  }

  decreases one.size

  twin_condition(one, other, ending, new_ending)
  if read_condition(one) returns (_, rest) {
    rest_adds_no_arrow(rest)
    if not has_no_arrow(rest) and read_condition(other) returns (_, new_rest) {
      same_opening(rest, new_rest, rest.size - ending.size - 1)
      if opens_condition(rest) { twin_conditions(rest, new_rest, ending, new_ending) }
    }
  }
}

proof fn twin_stars(one: Str, other: Str, ending: [u8], new_ending: [u8]) {
  require are_twins(one, other, ending, new_ending)
  claim if past_star(one) is some(starred) {
    past_star(other) is some(new_starred) and are_twins(starred, new_starred, ending, new_ending)
  } else {
    past_star(other) is none
  }

  sign = one.size - ending.size - 1
  same_spaces(one, other, sign)
  start = spaces_size(one) + 1
  if one.bytes[start - 1] == '*' {
    same_opening(one.bytes[start..], other.bytes[start..], sign - start)
  }
}

proof fn cut_at_last_arrow(text: Str, at: Int) {
  require 2 <= at <= text.size,
    text.bytes[at - 2] == '-',
    text.bytes[at - 1] == '>',
    has_no_arrow(text.bytes[at..])
  claim text.cut_last_text(arrow) is (before, some(rest))
    and before == text.bytes[..at - 2]
    and rest == text.bytes[at..]

  prove appears_at(text, arrow, at - 2)
}

proof fn twin_choices(one: Str, other: Str, ending: [u8], new_ending: [u8], name: Str) {
  require are_twins(one, other, ending, new_ending), is_name(name), new_ending.trim() == name
  claim if read_choice(one) returns :choice(words, _) {
    read_choice(other) returns :choice(new_words, target) and new_words == words and target == name
  }

  cut_at_last_arrow(one, one.size - ending.size)
  cut_at_last_arrow(other, one.size - ending.size)
  name_is_plain(name)
}

proof fn twin_jumps(one: Str, other: Str, ending: [u8], new_ending: [u8], name: Str) {
  require are_twins(one, other, ending, new_ending), is_name(name), new_ending.trim() == name
  claim if read_statement(one) returns :jump(_) {
    read_statement(other) returns :jump(target) and target == name
  }

  if read_statement(one) returns :jump(old_name) {
    name_is_plain(old_name)
    prove one.size - ending.size == 2
  }
}

proof fn twin_lines(one: Str, other: Str, ending: [u8], new_ending: [u8], name: Str) {
  require are_twins(one.trim(), other.trim(), ending, new_ending),
    is_name(name),
    new_ending.trim() == name
  claim if read_line(one) returns before and before.statement is :jump(_) | :choice(_, _) {
    read_line(other) returns now and is_redirected(before, now, name)
  }

  twin_conditions(one.trim(), other.trim(), ending, new_ending)
  if read_conditions(one.trim()) returns (_, text) {
    if past_star(text) is some(starred) {
      if read_conditions(starred.trim()) returns (_, choice) and read_choice(choice) returns _ {
        prove not has_no_arrow(choice)
        rest_adds_no_arrow(starred.trim())
        prove not has_no_arrow(text)
        if read_conditions(other.trim()) returns (_, new_text) {
          twin_stars(text, new_text, ending, new_ending)
          if past_star(new_text) is some(new_starred) {
            trimmed_twins(starred, new_starred, ending, new_ending)
            twin_conditions(starred.trim(), new_starred.trim(), ending, new_ending)
            if read_conditions(new_starred.trim()) returns (_, new_choice) {
              twin_choices(choice, new_choice, ending, new_ending, name)
            }
          }
        }
      }
    } else if read_statement(text) returns :jump(_) {
      prove not has_no_arrow(text)
      if read_conditions(other.trim()) returns (_, new_text) {
        twin_jumps(text, new_text, ending, new_ending, name)
      }
    }
  }
}

proof fn rest_adds_no_arrow(text: Str) {
  claim if has_no_arrow(text) { has_no_arrow(after_conditions(text)) }
  decreases text.size

  if read_condition(text) returns (_, rest) and opens_condition(rest) { rest_adds_no_arrow(rest) }
}

pub proof fn renamed_jump_leads_to_name(before: Str, now: Str, name: Str) {
  require has_new_name(before, now, arrow, name)
  claim if is_name(name) and parse(before).statement is :jump(_) | :choice(_, _) {
    is_redirected(parse(before), parse(now), name)
  }

  if is_name(name) and before.cut_last_text(arrow).1 is some(rest) {
    prove every start in 0..before.size + 1 {
      if is_name_at(before, rest, start)
          and now == before.bytes[..start] + name + before.bytes[start + rest.trim().size..]
          and parse(before).statement is :jump(_) | :choice(_, _) {
        is_redirected(parse(before), parse(now), name)
      }
    } by {
      at = before.size - rest.size
      end = if rest.trim().size == 0 { at } else { start + rest.trim().size }
      name_is_plain(name)
      prove every i in 1..rest.size { not appears_at(before, arrow, at + i - 1) }
      renamed_are_twins(before, now, name, at, start, start + rest.trim().size, end)
      twin_lines(before, now, before.bytes[at..end], before.bytes[at..start] + name, name)
    }
  }
}

// The last arrow ends at `at`, the old name runs from `start` to `stop`, and only gaps follow
// `end`.
proof fn renamed_are_twins(
  before: [u8],
  now: [u8],
  name: [u8],
  at: Int,
  start: Int,
  stop: Int,
  end: Int,
) {
  require 2 <= at <= start <= stop <= before.size, end == if start == stop { at } else { stop }
  require before[at - 2] == '-', before[at - 1] == '>', has_no_arrow(before[at..])
  require every i in at..before.size { start <= i < stop or is_gap(before[i]) }
  require not is_gap(before[end - 1]),
    is_plain(name),
    now == before[..start] + name + before[stop..]
  claim are_twins(before.trim(), now.trim(), before[at..end], before[at..start] + name)
  claim (before[at..start] + name).trim() == name

  first = before.find_where(byte => not is_gap(byte)) else 0
  trims_to(now, first, start + name.size)
}

pub proof fn renamed_heading_has_name(before: Str, now: Str, name: Str) {
  require has_new_name(before, now, "==", name), is_name(name), name != end_name
  claim if parse(before).statement is :passage(_) {
    parse(now).statement is :passage(new_name) and new_name == name
  }

  if parse(before).statement is :passage(old_name) and before.cut_last_text("==").1 is some(rest) {
    first = before.bytes.find_where(byte => not is_gap(byte)) else 0
    name_is_plain(old_name)
    name_is_plain(name)
    heading_starts_with_sign(before, first)

    prove before.size - rest.size == first + 2
    prove every start in 0..before.size + 1 {
      if is_name_at(before, rest, start)
          and now == before.bytes[..start] + name + before.bytes[start + rest.trim().size..] {
        parse(now).statement is :passage(new_name) and new_name == name
      }
    } by {
      trims_to(now, first, start + name.size)
      trims_to(now.trim().bytes[2..], start - first - 2, start - first - 2 + name.size)
      heading_is_read(now, name)
    }
  }
}

proof fn heading_is_read(line: Str, name: Str) {
  require line.trim().starts_with("=="), line.trim().bytes[2..].trim() == name
  require is_passage_name(name)
  claim parse(line).statement is :passage(found) and found == name

  prove spaces_size(line.trim()) == 0
}

proof fn heading_starts_with_sign(line: Str, first: Int) {
  require first == (line.bytes.find_where(byte => not is_gap(byte)) else 0)
  claim if parse(line).statement is :passage(name) {
    first + 2 <= line.size
      and line.bytes[first] == '='
      and line.bytes[first + 1] == '='
      and every i in first + 2..line.size { is_gap(line.bytes[i]) or name.bytes.has(line.bytes[i]) }
  }

  if parse(line).statement is :passage(name) {
    prove line.trim().starts_with("==") and line.trim().bytes[2..].trim() == name
  }
}

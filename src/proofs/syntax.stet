// Why a jump, a choice or a heading whose name is replaced reads as the same line with the new
// name.
part of syntax

// It has none of the bytes by which a line is taken apart.
spec fn is_plain(name: [u8]) -> Bool {
  name.size > 0 and every byte in name {
    not is_gap(byte) and byte != '[' and byte != ']' and byte != '>' and byte != '='
  }
}

const signs: List<Char> = [' ', '\t', '\n', '\r', '\x0c', '[', ']', '>', '=']
const signs_in_names: List<Char> = signs.filter(c => is_name_char(c))

proof fn signs_are_not_in_names() {
  claim every c in signs { not is_name_char(c) }

  prove signs_in_names.is_empty()
}

proof fn name_is_plain(name: Str) {
  require is_name(name)
  claim is_plain(name)

  signs_are_not_in_names()
  prove every at in 0..name.size {
    if name[at] < 128 { utf8_chars(name).has(name[at]) }
  } by {
    utf8_chars_cut(name, at)
  }
}

spec fn has_no_arrow(text: [u8]) -> Bool {
  every at in 1..text.size { text[at - 1] != '-' or text[at] != '>' }
}

// They're twins whose endings are what follows their last arrows.
spec fn are_arrow_twins(one: [u8], other: [u8], ending: [u8], new_ending: [u8]) -> Bool {
  at = one.size - ending.size
  are_twins(one, other, ending, new_ending)
    and at >= 2
    and one[at - 2] == '-'
    and one[at - 1] == '>'
    and has_no_arrow(ending)
    and has_no_arrow(new_ending)
}

// If an arrow is left after the conditions, then the last one is.
proof fn conditions_leave_arrow(one: Str, other: Str, ending: [u8], new_ending: [u8]) {
  require are_arrow_twins(one, other, ending, new_ending)
  claim if has_good_conditions(one) and not has_no_arrow(after_conditions(one)) {
    has_good_conditions(other)
      and tests_in(other) == tests_in(one)
      and are_arrow_twins(after_conditions(one), after_conditions(other), ending, new_ending)
  }

  conditions_leave_suffix(one)
  twin_conditions(one, other, ending, new_ending)

  // The ending has no arrow, so a suffix that has one takes in the last.
  prove has_no_arrow(after_conditions(one)) or after_conditions(one).size >= ending.size + 2
}

proof fn twin_stars(one: Str, other: Str, ending: [u8], new_ending: [u8]) {
  require are_arrow_twins(one, other, ending, new_ending)
  claim if past_star(one) is some(starred) {
    past_star(other) is some(new_starred)
      and are_arrow_twins(starred, new_starred, ending, new_ending)
  } else {
    past_star(other) is none
  }

  sign = one.size - ending.size - 1
  same_spaces(one, other, sign)
  start = spaces_size(one) + 1
  if one.bytes[start - 1] == '*' {
    same_opening(one.bytes[start..], other.bytes[start..], sign - start)
  }
}

proof fn cut_at_last_arrow(text: Str, at: Int) {
  require 2 <= at <= text.size,
    text.bytes[at - 2] == '-',
    text.bytes[at - 1] == '>',
    has_no_arrow(text.bytes[at..])
  claim text.cut_last_text(arrow) is (before, some(rest))
    and before == text.bytes[..at - 2]
    and rest == text.bytes[at..]

  prove appears_at(text, arrow, at - 2)
}

proof fn twin_choices(one: Str, other: Str, ending: [u8], new_ending: [u8], name: Str) {
  require are_arrow_twins(one, other, ending, new_ending), is_name(name), new_ending.trim() == name
  claim if read_choice(one) returns :choice(words, _) {
    read_choice(other) returns :choice(new_words, target) and new_words == words and target == name
  }

  cut_at_last_arrow(one, one.size - ending.size)
  cut_at_last_arrow(other, one.size - ending.size)
  name_is_plain(name)
}

proof fn twin_jumps(one: Str, other: Str, ending: [u8], new_ending: [u8], name: Str) {
  require are_arrow_twins(one, other, ending, new_ending), is_name(name), new_ending.trim() == name
  claim if read_statement(one) returns :jump(_) {
    read_statement(other) returns :jump(target) and target == name
  }

  if read_statement(one) returns :jump(old_name) { name_is_plain(old_name) }
}

proof fn twin_lines(one: Str, other: Str, ending: [u8], new_ending: [u8], name: Str) {
  require are_arrow_twins(one.trim(), other.trim(), ending, new_ending),
    is_name(name),
    new_ending.trim() == name
  claim if read_line(one) returns before and before.statement is :jump(_) | :choice(_, _) {
    read_line(other) returns now and is_redirected(before, now, name)
  }

  conditions_leave_arrow(one.trim(), other.trim(), ending, new_ending)
  if read_conditions(one.trim()) returns (_, text) {
    if past_star(text) is some(starred) {
      if read_conditions(starred.trim()) returns (_, choice) and read_choice(choice) returns _ {
        prove not has_no_arrow(choice)
        conditions_leave_suffix(starred.trim())
        prove not has_no_arrow(text)
        if read_conditions(other.trim()) returns (_, new_text) {
          twin_stars(text, new_text, ending, new_ending)
          if past_star(new_text) is some(new_starred) {
            conditions_leave_arrow(starred.trim(), new_starred.trim(), ending, new_ending)
            if read_conditions(new_starred.trim()) returns (_, new_choice) {
              twin_choices(choice, new_choice, ending, new_ending, name)
            }
          }
        }
      }
    } else if read_statement(text) returns :jump(_)
        and read_conditions(other.trim()) returns (_, new_text) {
      twin_jumps(text, new_text, ending, new_ending, name)
    }
  }
}

pub proof fn renamed_jump_leads_to_name(before: Str, now: Str, name: Str) {
  require has_new_name(before, now, arrow, name)
  claim if is_name(name) and parse(before).statement is :jump(_) | :choice(_, _) {
    is_redirected(parse(before), parse(now), name)
  }

  if is_name(name) and before.cut_last_text(arrow).1 is some(rest) {
    prove every start in 0..before.size + 1 {
      if is_name_at(before, rest, start)
          and now == before.bytes[..start] + name + before.bytes[start + rest.trim().size..]
          and parse(before).statement is :jump(_) | :choice(_, _) {
        is_redirected(parse(before), parse(now), name)
      }
    } by {
      at = before.size - rest.size
      end = if rest.trim().size == 0 { at } else { start + rest.trim().size }
      name_is_plain(name)
      prove every i in 1..rest.size { not appears_at(before, arrow, at + i - 1) }
      renamed_are_twins(before, now, name, at, start, start + rest.trim().size, end)
      twin_lines(before, now, before.bytes[at..end], before.bytes[at..start] + name, name)
    }
  }
}

// The last arrow ends at `at`, the old name runs from `start` to `stop`, and only gaps follow
// `end`.
proof fn renamed_are_twins(
  before: [u8],
  now: [u8],
  name: [u8],
  at: Int,
  start: Int,
  stop: Int,
  end: Int,
) {
  require 2 <= at <= start <= stop <= before.size, end == if start == stop { at } else { stop }
  require before[at - 2] == '-', before[at - 1] == '>', has_no_arrow(before[at..])
  require every i in at..before.size { start <= i < stop or is_gap(before[i]) }
  require not is_gap(before[end - 1]),
    is_plain(name),
    now == before[..start] + name + before[stop..]
  claim are_arrow_twins(before.trim(), now.trim(), before[at..end], before[at..start] + name)
  claim (before[at..start] + name).trim() == name

  first = before.find_where(byte => not is_gap(byte)) else 0
  trims_to(now, first, start + name.size)
}

pub proof fn renamed_heading_has_name(before: Str, now: Str, name: Str) {
  require has_new_name(before, now, "==", name), is_name(name), name != end_name
  claim if parse(before).statement is :passage(_) {
    parse(now).statement is :passage(new_name) and new_name == name
  }

  if parse(before).statement is :passage(old_name) and before.cut_last_text("==").1 is some(rest) {
    first = before.bytes.find_where(byte => not is_gap(byte)) else 0
    name_is_plain(old_name)
    name_is_plain(name)
    heading_starts_with_sign(before, first)

    prove before.size - rest.size == first + 2
    prove every start in 0..before.size + 1 {
      if is_name_at(before, rest, start)
          and now == before.bytes[..start] + name + before.bytes[start + rest.trim().size..] {
        parse(now).statement is :passage(new_name) and new_name == name
      }
    } by {
      trims_to(now, first, start + name.size)
      trims_to(now.trim().bytes[2..], start - first - 2, start - first - 2 + name.size)
      heading_is_read(now, name)
    }
  }
}

proof fn heading_is_read(line: Str, name: Str) {
  require line.trim().starts_with("=="), line.trim().bytes[2..].trim() == name
  require is_passage_name(name)
  claim parse(line).statement is :passage(found) and found == name

  prove spaces_size(line.trim()) == 0
}

proof fn heading_starts_with_sign(line: Str, first: Int) {
  require first == (line.bytes.find_where(byte => not is_gap(byte)) else 0)
  claim if parse(line).statement is :passage(name) {
    first + 2 <= line.size
      and line.bytes[first] == '='
      and line.bytes[first + 1] == '='
      and every i in first + 2..line.size { is_gap(line.bytes[i]) or name.bytes.has(line.bytes[i]) }
  }

  if parse(line).statement is :passage(name) {
    prove line.trim().starts_with("==") and line.trim().bytes[2..].trim() == name
  }
}

// Why an entry whose last word is replaced reads as the same entry with the new name.
part of syntax

spec fn is_last_word(text: [u8], word: [u8]) -> Bool {
  word.size < text.size and is_suffix(text, word) and is_gap(text[text.size - word.size - 1])
}

// Apart from gaps, it has just the keyword, which starts at `first`, and then the name.
spec fn spells_entry(command: [u8], first: Int, name: [u8]) -> Bool {
  0 <= first < command.size - name.size - 5
    and command[first..first + 5] == "entry"
    and is_last_word(command, name)
    and every at in 0..command.size - name.size { first <= at < first + 5 or is_gap(command[at]) }
}

proof fn entry_is_spelled(command: Str) {
  require is_trimmed_at_end(command)
  claim if read_command(command) returns :entry(name) {
    is_name(name) and spells_entry(command, command.size - command.trim().size, name)
  }
}

proof fn spelled_entry_is_read(command: Str, first: Int, name: Str) {
  require spells_entry(command, first, name), is_passage_name(name)
  claim read_command(command) returns :entry(target) and target == name

  name_is_plain(name)
  trims_to(command, first, command.size)
  trims_to(
    command.trim().bytes[5..],
    command.size - name.size - first - 5,
    command.size - first - 5,
  )
}

proof fn entry_ends_with_name(line: Str) {
  claim if read_line(line) returns parsed and parsed.statement is :entry(name) {
    is_name(name) and is_last_word(line.trim(), name)
  }

  conditions_leave_suffix(line.trim())
  if read_conditions(line.trim()) returns (_, text) and text.strip_prefix("~") is some(command) {
    entry_is_spelled(command)
  }
}

proof fn twin_entries(one: Str, other: Str, old_name: Str, name: Str) {
  require is_last_word(one.trim(), old_name), is_passage_name(name)
  require other.trim() == one.trim().bytes[..one.trim().size - old_name.size] + name
  claim if read_line(one) returns before
      and before.statement is :entry(target)
      and target == old_name {
    read_line(other) returns now and is_redirected(before, now, name)
  }

  conditions_leave_suffix(one.trim())
  if read_conditions(one.trim()) returns (_, text)
      and text.strip_prefix("~") is some(command)
      and read_command(command) returns :entry(target)
      and target == old_name {
    entry_is_spelled(command)
    name_is_plain(name)
    twin_conditions(
      one.trim(),
      other.trim(),
      command,
      command.bytes[..command.size - old_name.size] + name,
    )
    if read_conditions(other.trim()) returns (_, new_text)
        and new_text.strip_prefix("~") is some(new_command) {
      spelled_entry_is_read(new_command, command.size - command.trim().size, name)
    }
  }
}

pub proof fn renamed_entry_leads_to_name(before: Str, now: Str, name: Str) {
  require has_new_last_word(before, now, name)
  claim if is_passage_name(name) and parse(before).statement is :entry(_) {
    is_redirected(parse(before), parse(now), name)
  }

  if is_passage_name(name) and parse(before).statement is :entry(old_name) {
    entry_ends_with_name(before)
    name_is_plain(old_name)
    last_word_is_replaced(before, now, old_name, name)
    twin_entries(before, now, old_name, name)
  }
}

proof fn last_word_is_replaced(before: Str, now: Str, old_name: [u8], name: Str) {
  require has_new_last_word(before, now, name), is_last_word(before.trim(), old_name)
  require is_plain(old_name), is_plain(name)
  claim now.trim() == before.trim().bytes[..before.trim().size - old_name.size] + name

  first = before.bytes.find_where(byte => not is_gap(byte)) else 0
  end = before.trim_end().size
  trims_to(before, first, end)

  trims_to(now, first, end - old_name.size + name.size)
}

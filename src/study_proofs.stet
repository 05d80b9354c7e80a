// What a series' file is called, and why no other root or rule gives that name. A root can look
// like anything, so the name is read from its end, where each word has its own first letter.
part of study

// Each `name_to_` function gives the name from its start, up to and including that part.
spec fn name_to_days(root: [u8], rule: Rule) -> [u8] {
  name = with_word(root, signed_decimal(rule.days) + "d")
  if rule.uses_volume { name } else { with_word(with_word(name, "expiry"), "only") }
}

spec fn name_to_window(root: [u8], rule: Rule) -> [u8] {
  name = name_to_days(root, rule)
  if rule.window is some(days) { with_word(name, "within" + signed_decimal(days)) } else { name }
}

spec fn name_to_confirm(root: [u8], rule: Rule) -> [u8] {
  name = name_to_window(root, rule)
  if rule.confirm == 1 { name } else { with_word(name, "confirm" + signed_decimal(rule.confirm)) }
}

spec fn name_to_months(root: [u8], rule: Rule) -> [u8] {
  name = name_to_confirm(root, rule)
  if rule.months is some(months) { with_word(name, "months" + months.bytes) } else { name }
}

// The whole name, without its .csv.
spec fn series_name(root: [u8], rule: Rule) -> [u8] {
  name = name_to_months(root, rule)
  if rule.is_next_day { with_word(with_word(name, "next"), "day") } else { name }
}

spec fn with_word(name: [u8], word: [u8]) -> [u8] { name + "-" + word }

spec fn before_last_word(name: [u8]) -> [u8] {
  if name.find_last_where(byte => byte == '-') is some(at) { name[..at] } else { name }
}

spec fn last_word(name: [u8]) -> [u8] {
  if name.find_last_where(byte => byte == '-') is some(at) { name[at + 1..] } else { [] }
}

spec fn last_initial(name: [u8]) -> u8 { last_word(name).first() else 0 }

proof fn word_reads_back(name: [u8], word: [u8]) {
  require not word.has('-')
  claim before_last_word(with_word(name, word)) == name and last_word(with_word(name, word)) == word
}

proof fn days_read_back(root: [u8], rule: Rule) {
  spec name = name_to_days(root, rule)
  spec stem = if rule.uses_volume { name } else { before_last_word(before_last_word(name)) }
  claim if rule.uses_volume { '0' <= last_initial(name) <= '9' } else { last_initial(name) == 'o' }
  claim before_last_word(stem) == root and last_word(stem) == signed_decimal(rule.days) + "d"

  word_reads_back(root, signed_decimal(rule.days) + "d")
}

proof fn days_are_apart(a: [u8], x: Rule, b: [u8], y: Rule) {
  require name_to_days(a, x) == name_to_days(b, y)
  claim a == b and x.days == y.days and x.uses_volume == y.uses_volume

  days_read_back(a, x)
  days_read_back(b, y)
}

proof fn window_reads_back(root: [u8], rule: Rule) {
  spec name = name_to_window(root, rule)
  claim last_initial(name) is not 'c' | 'm' | 'd'
    and (last_initial(name) == 'w') == (rule.window is not none)
  claim if rule.window is some(days) {
    before_last_word(name) == name_to_days(root, rule)
      and last_word(name)[6..] == signed_decimal(days)
  }

  days_read_back(root, rule)  // Without a window, the last word is the one before it.
}

proof fn confirm_reads_back(root: [u8], rule: Rule) {
  spec name = name_to_confirm(root, rule)
  claim last_initial(name) is not 'm' | 'd' and (last_initial(name) == 'c') == (rule.confirm != 1)
  claim if rule.confirm != 1 {
    before_last_word(name) == name_to_window(root, rule)
      and last_word(name)[7..] == signed_decimal(rule.confirm)
  }

  window_reads_back(root, rule)  // Without a confirmation, the last word is an earlier one.
}

proof fn months_read_back(root: [u8], rule: Rule) {
  spec name = name_to_months(root, rule)
  claim last_initial(name) != 'd' and (last_initial(name) == 'm') == (rule.months is not none)
  claim if rule.months is some(months) {
    before_last_word(name) == name_to_confirm(root, rule) and last_word(name)[6..] == months.bytes
  }

  confirm_reads_back(root, rule)  // Without months, the last word is an earlier one.
  if rule.months is some(months) {
    word_reads_back(name_to_confirm(root, rule), "months" + months.bytes)
  }
}

proof fn next_day_reads_back(root: [u8], rule: Rule) {
  spec name = series_name(root, rule)
  claim (last_initial(name) == 'd') == rule.is_next_day
  claim if rule.is_next_day {
    before_last_word(before_last_word(name)) == name_to_months(root, rule)
  }

  months_read_back(root, rule)  // Without next-day, the last word is an earlier one.
}

proof fn names_are_apart(a: [u8], x: Rule, b: [u8], y: Rule) {
  require series_name(a, x) == series_name(b, y)
  claim a == b and x == y

  next_day_reads_back(a, x)
  next_day_reads_back(b, y)

  // Each step takes the same word off the end of both names.
  prove x.is_next_day == y.is_next_day and name_to_months(a, x) == name_to_months(b, y)
  months_read_back(a, x)
  months_read_back(b, y)

  // Then the months come off, which leaves the confirmation.
  prove x.months == y.months and name_to_confirm(a, x) == name_to_confirm(b, y)
  confirm_reads_back(a, x)
  confirm_reads_back(b, y)

  // Then the confirmation comes off, which leaves the window.
  prove x.confirm == y.confirm and name_to_window(a, x) == name_to_window(b, y)
  window_reads_back(a, x)
  window_reads_back(b, y)

  // Then the window comes off, which leaves the root, the days and any expiry-only.
  prove x.window == y.window and name_to_days(a, x) == name_to_days(b, y)
  days_are_apart(a, x, b, y)
}

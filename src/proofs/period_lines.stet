// Why no lines are exact over a period that has a clash.

part of period_lines

pub proof fn a_clash_rules_out(lines: [Line], rule: Rule, dates: Period, fields: DayFields) {
  spec is_ever_wrong = any date: Date, at: Time {
    dates.has(date) and is_wrong_at(lines, rule, date, at)
  }

  claim if dates.has_clash(rule, fields) and fields.could_use(lines) { is_ever_wrong }

  prove every clash: DayClash {
    if dates.shows(clash, rule) { is_ever_wrong }
  } by {
    // A line matches the first date by one of its day fields, and so matches one of the others.
    prove is_wrong_at(lines, rule, clash.fires_on, clash.at)
      or is_wrong_at(lines, rule, clash.skips_same_day, clash.at)
      or is_wrong_at(lines, rule, clash.skips_same_weekday, clash.at)
  }
}

pub spec fn is_wrong_at(lines: [Line], rule: Rule, date: Date, at: Time) -> Bool {
  (any line in lines { line.fires_at(date, at) }) != rule.wants(date, at)
}

// Why no lines are exact over a period that has a clash.

part of period_lines

pub proof fn a_clash_rules_out(lines: [Line], rule: Rule, dates: Period, fields: DayFields) {
  spec is_ever_wrong = any date: Date, at: Time {
    dates.has(date) and is_wrong_at(lines, rule, date, at)
  }

  claim if dates.has_clash(rule, fields) and fields.could_use(lines) { is_ever_wrong }

  prove every clash: DayClash {
    if dates.shows(clash, rule) { is_ever_wrong }
  } by {
    // A line matches the first date by one of its day fields, and so matches one of the others.
    prove is_wrong_at(lines, rule, clash.fires_on, clash.at)
      or is_wrong_at(lines, rule, clash.skips_same_day, clash.at)
      or is_wrong_at(lines, rule, clash.skips_same_weekday, clash.at)
  }

  prove every reason: DayFieldRefusal {
    if dates.shows_one_field_clash(reason, rule) and DayFields.one_day_field.could_use(lines) {
      is_ever_wrong
    }
  } by {
    day_fields.a_true_reason_rules_out(lines, rule, reason)
  }
}

pub proof fn true_lines_rule_out_a_clash(answer: PeriodLines, rule: Rule, fields: DayFields) {
  require keeps_to(answer, rule), fields.allows(answer.lines)

  spec dates = Period { first: answer.first, last: answer.last }
  claim not dates.has_clash(rule, fields)

  prove every date: Date, at: Time {
    if dates.has(date) { not is_wrong_at(answer.lines, rule, date, at) }
  }

  a_clash_rules_out(answer.lines, rule, dates, fields)
}

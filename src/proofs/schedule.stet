// The terms of a schedule's claims, and the lemmas that proved.stet uses with them.

part of cronlines

// What a schedule means, for claims to use.
pub spec fn Schedule.wants(self, date: Date, now: Time) -> Bool { @rule.wants(date, now) }

// Says whether the dates in a refusal show what it says that they do, and it names their cause.
pub spec fn Schedule.is_refused_for(self, reason: Refusal) -> Bool {
  refusal.explains(reason, @rule)
}

// Says whether the dates in a refusal show that neither day field can do by itself.
pub spec fn Schedule.defeats_each_field(self, reason: DayFieldRefusal) -> Bool {
  day_fields.defeats_each_field(reason, @rule)
}

pub proof fn Schedule.a_day_field_refusal_rules_out(self, lines: [Line], reason: DayFieldRefusal) {
  require @defeats_each_field(reason), DayFields.one_day_field.could_use(lines)

  claim any date: Date, now: Time {
    (any each in lines { each.fires_at(date, now) }) != @wants(date, now)
  }

  day_fields.a_true_reason_rules_out(lines, @rule, reason)
}

// Says whether the schedule was built with an interval of this many minutes, which it may be
// refused for.
pub spec fn Schedule.has_drifting_interval(self, minutes: Int) -> Bool {
  @rule.has_interval(minutes) and minutes_per_week % minutes != 0
}

// Says whether the lines never fire twice in a minute, are exact from one wrong minute to the
// other, which are outside the period, and make the mistakes that those two name.
pub spec fn Schedule.is_kept_by(self, answer: PeriodLines) -> Bool {
  period_lines.keeps_to(answer, @rule)
}

// Says whether the lines only fire at a time in a month if the schedule does so in their period.
pub spec fn Schedule.is_tame(self, answer: PeriodLines) -> Bool {
  period_lines.is_tame(answer, @rule)
}

// Says whether the period has dates that no lines with these day fields could all get right.
pub spec fn Schedule.has_clash(self, fields: DayFields, first: Date, last: Date) -> Bool {
  period.Period { first, last }.has_clash(@rule, fields)
}

pub proof fn Schedule.a_clash_rules_out(
  self,
  fields: DayFields,
  lines: [Line],
  first: Date,
  last: Date,
) {
  claim if @has_clash(fields, first, last) and fields.could_use(lines) {
    any date: Date, now: Time {
      first <= date <= last
        and (any each in lines { each.fires_at(date, now) }) != @wants(date, now)
    }
  }

  period_lines.a_clash_rules_out(lines, @rule, period.Period { first, last }, fields)
}

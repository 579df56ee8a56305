// Why lines that never fire together only have one with both day fields if no single field will do.

part of day_fields

// Says whether the line fires on two of the reason's dates, and skips their crossing.
pub spec fn shows_a_gap_in(reason: DayFieldRefusal, line: Line) -> Bool {
  DayFieldRefusal { at, fires_on, skips_same_day, also_fires_on, skips_same_weekday } = reason
  skips_same_day == skips_same_weekday
    and is_crossing(CronDate.of(skips_same_day), CronDate.of(fires_on), CronDate.of(also_fires_on))
    and line.fires_at(fires_on, at)
    and line.fires_at(also_fires_on, at)
    and not line.fires_at(skips_same_day, at)
}

// Another line could only reach the skipped date by its day or its weekday, and then it would meet
// this one.
pub proof fn no_other_line_fills_the_gap(lines: [Line], line: Line, reason: DayFieldRefusal) {
  require lines.has(line), shows_a_gap_in(reason, line)
  require run_count(lines, reason.fires_on, reason.at) <= 1
  require run_count(lines, reason.also_fires_on, reason.at) <= 1

  claim run_count(lines, reason.fires_on, reason.at) == 1
  claim run_count(lines, reason.also_fires_on, reason.at) == 1
  claim run_count(lines, reason.skips_same_day, reason.at) == 0
}

// One run needs a line for weekdays and the other a line for days of the month, and those meet.
pub proof fn a_true_reason_rules_out(lines: [Line], rule: Rule, reason: DayFieldRefusal) {
  require defeats_each_field(reason, rule), DayFields.one_day_field.could_use(lines)

  claim is_wrong_at(lines, rule, reason.fires_on, reason.at)
    or is_wrong_at(lines, rule, reason.skips_same_day, reason.at)
    or is_wrong_at(lines, rule, reason.also_fires_on, reason.at)
    or is_wrong_at(lines, rule, reason.skips_same_weekday, reason.at)

  weekday = CronDate.of(reason.fires_on).weekday
  meeting = CronDate { ..CronDate.of(reason.also_fires_on), weekday }.example()
  prove run_count(lines, meeting, reason.at) <= 1
}

// This is why merging needn't know of the option.
pub proof fn lines_with_no_gap_have_one_field(lines: [Line], line: Line) {
  require lines.has(line), has_a_star_or_a_gap(line), fill_every_crossing(lines)
  require never_fire_together(lines)

  claim not line.restricts_both_day_fields()

  prove every date: Date, at: Time {
    run_count(lines, date, at) == firings(lines, CronDate.of(date), at)
  }

  if line.restricts_both_day_fields() {
    no_other_line_fills_the_gap(lines, line, refusal_for_line(line))
  }
}

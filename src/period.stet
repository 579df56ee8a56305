// A period, and what it means for one to be refused.

import time { Date }
import ./day_fields { DayFieldRefusal, DayFields }
import ./refusal { DayClash }
import ./rule { Rule }

// It includes both dates.
pub data Period { first: Date, last: Date }

pub spec fn Period.has(self, date: Date) -> Bool { @first <= date <= @last }

// No lines that keep to `fields` will do for the period. Some do from `first` through
// `latest_last`.
pub data PeriodRefusal { first: Date, latest_last: Date, fields: DayFields = :both_day_fields }

pub PeriodRefusal is Shown {
  fn text(self) -> Text {
    problem = match @fields {
      :both_day_fields => "no cron lines are exact for the whole period"
      :one_day_field => "no cron lines with one day field are exact for the whole period without "
        + "ever starting the job twice"
    }

    "{problem}: from {@first}, the latest last date is {@latest_last}"
  }
}

// Says whether the period has a run that neither day field can reach without bringing in a date
// that's skipped. One skipped date may rule out both. With one day field, a lesser clash is enough.
pub spec fn Period.has_clash(self, rule: Rule, fields: DayFields) -> Bool {
  (any clash: DayClash { @shows(clash, rule) })
    or (fields is :one_day_field and @has_one_field_clash(rule))
}

// Says whether each day field fails to reach some run, at the same time in the same month.
pub spec fn Period.has_one_field_clash(self, rule: Rule) -> Bool {
  any reason: DayFieldRefusal { @shows_one_field_clash(reason, rule) }
}

pub spec fn Period.shows_one_field_clash(self, reason: DayFieldRefusal, rule: Rule) -> Bool {
  day_fields.defeats_each_field(reason, rule)
    and @has(reason.fires_on)
    and @has(reason.skips_same_day)
    and @has(reason.also_fires_on)
    and @has(reason.skips_same_weekday)
}

pub spec fn Period.shows(self, clash: DayClash, rule: Rule) -> Bool {
  clash.is_in(rule)
    and @has(clash.fires_on)
    and @has(clash.skips_same_day)
    and @has(clash.skips_same_weekday)
}

// Says whether the refusal is for these day fields, and the periods from its first date that clash
// are just those that end too late.
pub spec fn gives_latest_last(refusal: PeriodRefusal, rule: Rule, fields: DayFields) -> Bool {
  refusal.fields == fields and refusal.first <= refusal.latest_last and every last: Date {
    Period { first: refusal.first, last }.has_clash(rule, fields) == (last > refusal.latest_last)
  }
}

// What stays true of each month's needs as they're gathered and pooled.

part of fit

// Says whether one of the month's samples calls for each thing that's needed.
spec fn comes_from(needs: Needs, samples: TimesByDate, month: Int, at: Time) -> Bool {
  (has_run_in(samples, month, at) or not needs.has_runs())
    and (every weekday: WeekdayNumber, day: Value {
      if needs.runs[weekday].has(day) {
        any date, times in samples {
          date.month == month and date.day == day and date.weekday == weekday and times.has(at)
        }
      }
    })
    and (every day: Value {
      if needs.barred.of_month.has(day) {
        any date, times in samples {
          date.month == month and date.day == day and not times.has(at)
        }
      }
    })
    and every weekday: Value {
      if needs.barred.of_week.has(weekday) {
        any date, times in samples {
          date.month == month and date.weekday == weekday and not times.has(at)
        }
      }
    }
}

// Says whether each month has its own needs, or greater ones that are met.
spec fn can_stand_for(pooled: NeedsByMonth, own: NeedsByMonth) -> Bool {
  every month in 0..13 {
    pooled[month] == own[month]
      or (own[month].has_runs()
        and pooled[month].includes(own[month])
        and pooled[month].allows(pooled[month].days()))
  }
}

spec fn use_one_field(by_month: NeedsByMonth) -> Bool {
  every month in 0..13 { not by_month[month].days().uses_both_fields() }
}

proof fn one_field_meets_the_needs(needs: Needs, samples: TimesByDate, month: Int, at: Time) {
  require comes_from(needs, samples, month, at)

  claim if one_field_reaches(samples, month, at) { needs.can_be_met_by_one_field() }
}

spec fn Way.keeps_to_one_field(self, samples: TimesByDate) -> Bool {
  @pooling is :by_one_field and can_be_fitted(samples, :one_day_field)
}

// Chooses the part of a rule to blame for its being different from year to year.
//
// Many parts may happen to tell two dates apart. So this follows the rule through all the dates
// that look like those to cron, and blames the part whose changes are most like the rule's.

import time { Date }
import ./calendar { CronDate, Time, minutes_per_week }
import ./cycle { Cycle, minute_number, whole_intervals_keep_the_phase }
import ./part { Part }
import ./refusal { Refusal, YearClash, explains }
import ./rule { Rule }
import ./times { Times }

// A part, and a clash whose dates it tells apart.
data Suspect { part: Part, clash: YearClash }

spec fn Suspect.is_in(self, rule: Rule) -> Bool {
  @clash.is_in(rule) and @clash.is_caused_by(@part, rule)
}

// The refusal has the first clash's dates, unless it takes others to show the part that's blamed.
pub fn refusal_for(rule: Rule, first: YearClash) -> Refusal {
  proved require first.is_in(rule)

  claim explains(result, rule)

  alike = CronDate.of(first.fires_on).real_dates()
  Suspect { part, clash } = likeliest(suspects_among(alike, rule, first), rule, alike.sorted())
  match part {
    :cycle(cycle) => {
      proof weekly_cycles_keep_to_weekdays(cycle, clash.fires_on, clash.skips, clash.at)
      :interval_drifts(1m * cycle.interval, clash)
    }
    :days_from_end(_) => :depends_on_leap_year(clash)
    :dates(_) | :run(_, _) => :no_year_field(clash)
    :daily(_) | :weekdays(_) | :days(_) | :months(_) => panic("this part is the same every year")
  }
}

// Returns the suspects in a clash, and in each that has one of the alike dates in place of its own.
fn suspects_among(alike: [Date], rule: Rule, first: YearClash) -> List<Suspect> {
  proved require first.is_in(rule)
  proved require every date in alike { CronDate.of(date) == CronDate.of(first.fires_on) }

  claim result.size > 0 and every suspect in result { suspect.is_in(rule) }

  var by_place = Map<Size, Suspect>()
  add_suspects(edit by_place, rule, first)
  for date in alike {
    clash = if rule.fires_at(date, first.at) {
      YearClash { ..first, fires_on: date }
    } else {
      YearClash { ..first, skips: date }
    }

    add_suspects(edit by_place, rule, clash)
  }

  by_place.values()
}

fn add_suspects(edit by_place: Map<Size, Suspect>, rule: Rule, clash: YearClash) {
  proved require clash.is_in(rule), every _, suspect in by_place { suspect.is_in(rule) }

  claim by_place.size > 0 and every _, suspect in by_place { suspect.is_in(rule) }

  for (place, part) in rule.suspects(clash.fires_on, clash.skips, clash.at) {
    if not by_place.has(place) { by_place[place] = Suspect { part, clash } }
  }
}

// Returns the suspect whose changes are most like the rule's. The first wins a complete tie.
fn likeliest(suspects: [Suspect], rule: Rule, dates: [Date]) -> Suspect {
  proved require suspects.size > 0

  claim suspects.has(result)

  if suspects is [only] { return only }

  of_rule = changes(dates, date => rule.times_on(date))
  var best = suspects[0], least = best.mismatch(dates, of_rule)
  for suspect in suspects[1..] {
    mismatch = suspect.mismatch(dates, of_rule)
    if mismatch < least or (mismatch == least and is_plainer(suspect.part, best.part)) {
      best = suspect
      least = mismatch
    }
  }

  best
}

// How unlike the rule's changes a part's are. Each field only breaks a tie in those above it.
data Mismatch {
  // Of the changes that either makes at the clash's time, the share that the other doesn't.
  unmatched_share: F64,
  // How many of the rule's changes the part doesn't make, over the whole day.
  unexplained_changes: Int,
  // How many changes the part makes, over the whole day.
  own_changes: Int,
}

Mismatch is Ordered

fn Suspect.mismatch(self, dates: [Date], of_rule: [Times]) -> Mismatch {
  proved require of_rule.size == max(dates.size - 1, 0)

  at = @clash.at
  var by_just_one = 0, by_either = 0, unexplained_changes = 0, own_changes = 0
  for index, of_part in changes(dates, date => @part.times_on(date)) {
    by_just_one += Int(of_part.has(at) != of_rule[index].has(at))
    by_either += Int(of_part.has(at) or of_rule[index].has(at))
    unexplained_changes += of_rule[index].difference(of_part).count()
    own_changes += of_part.count()
  }

  Mismatch { unmatched_share: F64(by_just_one) / F64(by_either), unexplained_changes, own_changes }
}

// Says whether a part makes a plainer reason than another that matches the rule just as well. A
// listed date or the end of February can be seen in the refusal's own dates, and a drift can't. Of
// two intervals, the longer may be just a multiple of the shorter.
fn is_plainer(part: Part, other: Part) -> Bool {
  match (part, other) {
    (:cycle(one), :cycle(another)) => one.interval < another.interval
    (_, :cycle(_)) => true
    else => false
  }
}

// Returns the times that differ between each date and the next.
fn changes(dates: [Date], times_on: pure fn(Date) -> Times) -> List<Times> {
  claim result.size == max(dates.size - 1, 0)

  times = dates.map(date => times_on(date))
  var found = List<Times>()
  for index in 1..times.size { found.push(times[index - 1].unshared(times[index])) }

  found
}

proof fn weekly_cycles_keep_to_weekdays(cycle: Cycle, a: Date, b: Date, at: Time) {
  require time.weekday_of(a) == time.weekday_of(b)

  claim if minutes_per_week % cycle.interval == 0 { cycle.wants(a, at) == cycle.wants(b, at) }

  if minutes_per_week % cycle.interval == 0 {
    weeks = (time.epoch_day(a) - time.epoch_day(b)) / 7
    whole_intervals_keep_the_phase(
      minute_number(b, at) - minute_number(cycle.date, cycle.from),
      weeks * (minutes_per_week / cycle.interval),
      cycle.interval,
    )
  }
}

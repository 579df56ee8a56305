// What a schedule is made of, and the minutes that it asks for.
//
// A rule is a flat list of steps and not a tree, so that no schedule is too deep to walk. It holds
// each step once, so a schedule that's used many times over is still only walked once.

import time { Date, Year }
import ./calendar { Time }
import ./cycle { Span }
import ./part { Part }
import ./times { Times }

pub type Join = either | both | without

pub fn Join.wants(self, in_first: Bool, in_second: Bool) -> Bool {
  match self {
    :either => in_first or in_second
    :both => in_first and in_second
    :without => in_first and not in_second
  }
}

fn Join.times(self, first: Times, second: Times) -> Times {
  claim every at: Time { result.has(at) == @wants(first.has(at), second.has(at)) }

  match self {
    :either => first.union(second)
    :both => first.intersection(second)
    :without => first.difference(second)
  }
}

// A join gives the places of its two sides, which are earlier steps.
type Step = part(Part) | join(Join, Size, Size)

// The step at `whole` stands for the whole rule. `places` finds a step that's there already.
pub type Rule { steps: List<Step>, places: Map<Step, Size>, whole: Size }
  claim looks_back(@steps) and are_places_in(@places, @steps) and @whole < @steps.size

spec fn looks_back(steps: [Step]) -> Bool {
  every place, step in steps {
    if step is :join(_, first, second) { first < place and second < place }
  }
}

spec fn are_places_in(places: Map<Step, Size>, steps: [Step]) -> Bool {
  every step, place in places { place < steps.size and steps[place] == step }
}

// Says whether the step at this place wants that minute.
spec fn answer(steps: [Step], place: Int, date: Date, at: Time) -> Bool {
  decreases place

  if not (0 <= place < steps.size) { return false }
  match steps[place] {
    :part(part) => part.wants(date, at)
    :join(join, first, second) => first < place
      and second < place
      and join.wants(answer(steps, first, date, at), answer(steps, second, date, at))
  }
}

// What a rule means, for claims to use.
pub spec fn Rule.wants(self, date: Date, at: Time) -> Bool { answer(@steps, @whole, date, at) }

// Says whether the rule was made with this part.
pub spec fn Rule.has_part(self, part: Part) -> Bool {
  any step in @steps { step is :part(each) and each == part }
}

pub fn Rule.of(take part: Part) -> Rule {
  claim every date: Date, at: Time { result.wants(date, at) == (old part).wants(date, at) }
  claim every each: Part { result.has_part(each) == (each == old part) }

  step = Step.part(part)
  var places = Map<Step, Size>()
  places[step] = 0
  Rule { steps: [step], places, whole: 0 }
}

// The shorter side is added to the longer one, so a long chain is quick to build from either end.
pub fn Rule.joined(take self, join: Join, take other: Rule) -> Rule {
  claim every date: Date, at: Time {
    result.wants(date, at) == join.wants((old self).wants(date, at), (old other).wants(date, at))
  }

  claim every part: Part {
    result.has_part(part) == ((old self).has_part(part) or (old other).has_part(part))
  }

  if @steps.size >= other.steps.size {
    var rule = self
    second = rule.add_all(other)
    rule.whole = rule.add(:join(join, rule.whole, second))
    rule
  } else {
    var rule = other
    first = rule.add_all(self)
    rule.whole = rule.add(:join(join, first, rule.whole))
    rule
  }
}

// Adds a step unless it's there already, and returns its place.
fn Rule.add(edit self, step: Step) -> Size {
  proved require if step is :join(_, first, second) { first < @steps.size and second < @steps.size }

  claim result < @steps.size and @steps[result] == step
  claim @steps == old @steps or @steps == old @steps + [step]
  claim @whole == old @whole
  claim @keeps_answers_of(old self)

  if @places.get(step) is some(place) { return place }

  place = @steps.size
  @steps.push(step)
  @places[step] = place
  place
}

spec fn Rule.keeps_answers_of(self, before: Rule) -> Bool {
  @steps.size >= before.steps.size and every place: Int, date: Date, at: Time {
    if 0 <= place < before.steps.size {
      answer(@steps, place, date, at) == answer(before.steps, place, date, at)
    }
  }
}

// Adds another rule's steps, and returns the place that stands for the whole of it.
fn Rule.add_all(edit self, other: Rule) -> Size {
  claim result < @steps.size and @whole == old @whole and @keeps_answers_of(old self)
  claim every date: Date, at: Time { answer(@steps, result, date, at) == other.wants(date, at) }
  claim every part: Part {
    @has_part(part) == ((old self).has_part(part) or other.has_part(part))
  }

  var moved = List<Size>()
  for index, step in other.steps {
    invariant moved.size == index and @whole == old @whole and @keeps_answers_of(old self)
    invariant every place in moved { place < @steps.size }
    invariant every date: Date, at: Time {
      every from, to in moved {
        answer(@steps, to, date, at) == answer(other.steps, from, date, at)
      }
    }

    moved.push(@add(match step {
      :part(_) => step
      :join(join, first, second) => :join(join, moved[first], moved[second])
    }))
  }

  moved[other.whole]
}

pub fn Rule.fires_at(self, date: Date, at: Time) -> Bool {
  claim result == @wants(date, at)

  @answers(date, at)[@whole]
}

// Says whether each step fires at that minute.
fn Rule.answers(self, date: Date, at: Time) -> List<Bool> {
  claim result.size == @steps.size
  claim every place, each in result { each == answer(@steps, place, date, at) }

  var answers = List<Bool>()
  for step in @steps {
    answers.push(match step {
      :part(part) => part.fires_at(date, at)
      :join(join, first, second) => join.wants(answers[first], answers[second])
    })
  }

  answers
}

// Returns all the times at which the rule fires on one date.
pub fn Rule.times_on(self, date: Date) -> Times {
  claim every at: Time { result.has(at) == @wants(date, at) }

  var times = List<Times>()
  times.reserve(@steps.size)
  for index, step in @steps {
    invariant times.size == index
    invariant every at: Time {
      every place, each in times { each.has(at) == answer(@steps, place, date, at) }
    }

    times.push(match step {
      :part(part) => part.times_on(date)
      :join(join, first, second) => join.times(times[first], times[second])
    })
  }

  times[@whole]
}

// Returns the parts that tell two dates apart, and aren't only inside steps that don't. Each comes
// with its place, which is a much cheaper key than a long list of dates is.
pub fn Rule.suspects(self, one: Date, other: Date, at: Time) -> List<(Size, Part)> {
  claim if @wants(one, at) != @wants(other, at) { result.size > 0 }
  claim every suspect in result {
    @has_part(suspect.1) and suspect.1.wants(one, at) != suspect.1.wants(other, at)
  }

  on_one = @answers(one, at)
  on_other = @answers(other, at)
  var suspects = List<(Size, Part)>(), is_reached = List.filled(@steps.size, false)
  is_reached[@whole] = true
  for place, step in reverse @steps {
    invariant if on_one[@whole] != on_other[@whole] and suspects.size == 0 {
      any earlier in 0..place { is_reached[earlier] and on_one[earlier] != on_other[earlier] }
    }

    if not is_reached[place] or on_one[place] == on_other[place] { continue }

    match step {
      :part(part) => suspects.push((place, part))
      :join(_, first, second) => {
        is_reached[first] = true
        is_reached[second] = true
      }
    }
  }

  suspects
}

// A rule can only tell two dates apart if one of its parts does.
pub proof fn Rule.follows_its_parts(self, one: Date, other: Date, at: Time) {
  require every part: Part {
    if @has_part(part) { part.wants(one, at) == part.wants(other, at) }
  }

  claim @wants(one, at) == @wants(other, at)
}

// Says whether any of the rule's cycles has this interval.
pub spec fn Rule.has_interval(self, interval: Int) -> Bool {
  any step in @steps { step is :part(:cycle(cycle)) and cycle.interval == interval }
}

// Adds the interval of each of the rule's cycles.
pub fn Rule.add_intervals(self, edit intervals: Set<Span>) {
  claim every each: Span {
    intervals.has(each) == ((old intervals).has(each) or @has_interval(each))
  }

  for step in @steps {
    if step is :part(:cycle(cycle)) { intervals.add(cycle.interval) }
  }
}

// Says whether any of the rule's parts names a date in this year.
pub spec fn Rule.names_year(self, year: Int) -> Bool {
  any step in @steps { step is :part(part) and part.names_year(year) }
}

pub fn Rule.named_years(self) -> List<Year> {
  claim every year: Year { result.has(year) == @names_year(year) }

  var years = Set<Year>()
  for step in @steps {
    if step is :part(part) { part.add_named_years(edit years) }
  }

  years.keys()
}

// What a schedule is made of, and the minutes that it asks for.
//
// A rule is a flat list of steps and not a tree, so that no schedule is too deep to walk.

import time { Date }
import ./calendar { Time }
import ./cycle { Span }
import ./part { Part }
import ./times { Times }

pub type Join = either | both | without

pub fn Join.wants(self, in_first: Bool, in_second: Bool) -> Bool {
  match self {
    :either => in_first or in_second
    :both => in_first and in_second
    :without => in_first and not in_second
  }
}

fn Join.times(self, first: Times, second: Times) -> Times {
  claim every at: Time { result.has(at) == @wants(first.has(at), second.has(at)) }

  match self {
    :either => first.union(second)
    :both => first.intersection(second)
    :without => first.difference(second)
  }
}

// The steps work on a stack. A part adds its answer, and a join replaces the top two with one.
type Step = part(Part) | join(Join, Top)

// Which of a join's two sides is on top of the stack.
type Top = first | second

// Replaces the top two answers with what they make together.
inline fn Top.reduce<T: Owned>(self, edit stack: List<T>, together: pure fn(T, T) -> T) {
  under = stack.size - 2
  (first, second) = if self is :first { (under + 1, under) } else { (under, under + 1) }
  stack[under] = together(stack[first], stack[second])
  stack.truncate(under + 1)
}

pub type Rule { steps: List<Step> }
  claim never_runs_short(@steps) and height(@steps) == 1

// Returns the size of the stack that the steps leave.
spec fn height(steps: [Step]) -> Int {
  steps.sum(step => if step is :part(_) { 1 } else { -1 })
}

spec fn never_runs_short(steps: [Step]) -> Bool {
  every index, step in steps { step is :part(_) or height(steps[..index]) >= 2 }
}

// Returns the stack that the steps leave, if a part's answer is whether it wants that minute.
spec fn answers(steps: [Step], date: Date, at: Time) -> [Bool] {
  claim if never_runs_short(steps) { result.size == height(steps) }

  last = steps.last() else return []
  stack = answers(steps[..steps.size - 1], date, at)
  under = stack.size - 2
  match last {
    :part(part) => stack + [part.wants(date, at)]
    :join(_, _) if under < 0 => stack
    :join(join, :second) => stack[..under] + [join.wants(stack[under], stack[under + 1])]
    :join(join, :first) => stack[..under] + [join.wants(stack[under + 1], stack[under])]
  }
}

// What a rule means, for claims to use.
pub spec fn Rule.wants(self, date: Date, at: Time) -> Bool { answers(@steps, date, at).has(true) }

// Says whether the rule was made with this part.
pub spec fn Rule.has_part(self, part: Part) -> Bool {
  any step in @steps { step is :part(each) and each == part }
}

pub fn Rule.of(take part: Part) -> Rule {
  claim every date: Date, at: Time { result.wants(date, at) == (old part).wants(date, at) }
  claim every each: Part { result.has_part(each) == (each == old part) }

  Rule { steps: [:part(part)] }
}

// The shorter side goes after the longer one. So a long chain is quick to build from either end,
// and its stack stays low.
pub fn Rule.joined(take self, join: Join, take other: Rule) -> Rule {
  claim every date: Date, at: Time {
    result.wants(date, at) == join.wants((old self).wants(date, at), (old other).wants(date, at))
  }

  claim every part: Part {
    result.has_part(part) == ((old self).has_part(part) or (old other).has_part(part))
  }

  proof chaining_joins_answers(@steps, other.steps, join, :second)
  proof chaining_joins_answers(other.steps, @steps, join, :first)
  if @steps.size >= other.steps.size {
    Rule { steps: chained(@steps, other.steps, join, :second) }
  } else {
    Rule { steps: chained(other.steps, @steps, join, :first) }
  }
}

fn chained(take lower: List<Step>, take upper: List<Step>, join: Join, top: Top) -> List<Step> {
  var steps = lower
  steps.append(upper)
  steps.push(:join(join, top))
  steps
}

// One rule's steps leave the answer of the other's alone, so the join finds just those two.
proof fn chaining_joins_answers(lower: [Step], upper: [Step], join: Join, top: Top) {
  require never_runs_short(lower), height(lower) == 1, never_runs_short(upper), height(upper) == 1

  spec steps = lower + upper + [:join(join, top)]
  claim never_runs_short(steps) and height(steps) == 1
  claim every date: Date, at: Time {
    answers(lower + upper, date, at) == answers(lower, date, at) + answers(upper, date, at)
  } by {
    answers_pile_up(lower, upper, date, at)
  }
}

proof fn answers_pile_up(lower: [Step], upper: [Step], date: Date, at: Time) {
  require never_runs_short(upper)

  claim answers(lower + upper, date, at) == answers(lower, date, at) + answers(upper, date, at)
}

pub fn Rule.fires_at(self, date: Date, at: Time) -> Bool {
  claim result == @wants(date, at)

  var stack = List<Bool>()
  for index, step in @steps {
    invariant stack == answers(@steps[..index], date, at)

    match step {
      :part(part) => stack.push(part.fires_at(date, at))
      :join(join, top) => top.reduce(edit stack, (first, second) => join.wants(first, second))
    }
  }

  stack[0]
}

// Returns all the times at which the rule fires on one date.
pub fn Rule.times_on(self, date: Date) -> Times {
  claim every at: Time { result.has(at) == @wants(date, at) }

  var stack = List<Times>()
  stack.reserve(4)  // This is enough for most rules, and growing it was much of their time.
  for index, step in @steps {
    invariant stack.size == height(@steps[..index])
    invariant every at: Time {
      every level, times in stack { times.has(at) == answers(@steps[..index], date, at)[level] }
    }

    match step {
      :part(part) => stack.push(part.times_on(date))
      :join(join, top) => top.reduce(edit stack, (first, second) => join.times(first, second))
    }
  }

  stack[0]
}

// Whether some of a rule fires on each of two dates. If those differ, it's because of `cause`.
type Comparison { on_one: Bool, on_other: Bool, cause: Part }

// Follows a difference between two dates down to the part that causes it.
pub fn Rule.cause_of_difference(self, one: Date, other: Date, at: Time) -> Part {
  claim @has_part(result)
  claim if @wants(one, at) != @wants(other, at) { result.wants(one, at) != result.wants(other, at) }

  var stack = List<Comparison>()
  for index, step in @steps {
    invariant stack.size == height(@steps[..index])
    invariant every level, each in stack {
      each.on_one == answers(@steps[..index], one, at)[level]
        and each.on_other == answers(@steps[..index], other, at)[level]
    }

    invariant every each in stack {
      if each.on_one != each.on_other { each.cause.wants(one, at) != each.cause.wants(other, at) }
    }

    match step {
      :part(part) => stack.push(Comparison {
        on_one: part.fires_at(one, at),
        on_other: part.fires_at(other, at),
        cause: part,
      })
      :join(join, top) => top.reduce(edit stack, (first, second) => Comparison {
        on_one: join.wants(first.on_one, second.on_one),
        on_other: join.wants(first.on_other, second.on_other),
        cause: if first.on_one != first.on_other { first.cause } else { second.cause },
      })
    }
  }

  stack[0].cause
}

// A rule can only tell two dates apart if one of its parts does.
pub proof fn Rule.follows_its_parts(self, one: Date, other: Date, at: Time) {
  require every part: Part {
    if @has_part(part) { part.wants(one, at) == part.wants(other, at) }
  }

  claim @wants(one, at) == @wants(other, at)

  like_parts_give_like_answers(@steps, one, other, at)
}

proof fn like_parts_give_like_answers(steps: [Step], one: Date, other: Date, at: Time) {
  require every step in steps {
    if step is :part(part) { part.wants(one, at) == part.wants(other, at) }
  }

  claim answers(steps, one, at) == answers(steps, other, at)
}

// Says whether any of the rule's cycles has this interval.
pub spec fn Rule.has_interval(self, interval: Int) -> Bool {
  any step in @steps { step is :part(:cycle(cycle)) and cycle.interval == interval }
}

// Adds the interval of each of the rule's cycles.
pub fn Rule.add_intervals(self, edit intervals: Set<Span>) {
  claim every each: Span {
    intervals.has(each) == ((old intervals).has(each) or @has_interval(each))
  }

  for step in @steps {
    if step is :part(:cycle(cycle)) { intervals.add(cycle.interval) }
  }
}

// A set of the numbers that one cron field can hold.

const limit = 60

pub type Values { flags: [Bool; limit] }

pub fn Values.matching(is_wanted: fn(Int) -> Bool) -> Values {
  var flags = [false; limit]
  for number in 0..limit { flags[number] = is_wanted(number) }
  Values { flags }
}

pub fn Values.of(numbers: [Int]) -> Values { Values.matching(number => numbers.has(number)) }

pub fn Values.between(first: Int, last: Int) -> Values {
  Values.matching(number => first <= number <= last)
}

pub fn Values.has(self, number: Int) -> Bool { 0 <= number < limit and @flags[number] }

pub fn Values.is_empty(self) -> Bool { not @flags.has(true) }

pub fn Values.union(self, other: Values) -> Values {
  Values.matching(number => @has(number) or other.has(number))
}

pub fn Values.common(self, other: Values) -> Values {
  Values.matching(number => @has(number) and other.has(number))
}

pub fn Values.without(self, other: Values) -> Values {
  Values.matching(number => @has(number) and not other.has(number))
}

pub fn Values.add(edit self, number: Int) { @flags[number] = true }

// The numbers, from lowest to highest.
pub fn Values.list(self) -> List<Int> {
  var numbers = List<Int>()
  for number in 0..limit {
    if @flags[number] { numbers.push(number) }
  }

  numbers
}

// The first and last number of each unbroken stretch.
pub fn Values.stretches(self) -> List<(Int, Int)> {
  var stretches = List<(Int, Int)>(), first = 0
  for number in @list() {
    if not @has(number - 1) { first = number }
    if not @has(number + 1) { stretches.push((first, number)) }
  }

  stretches
}

// The gap between neighbors, if there are at least three numbers and they're evenly spaced.
pub fn Values.step(self) -> Int? {
  numbers = @list()
  if numbers.size < 3 { return none }
  step = numbers[1] - numbers[0]
  if every i in 1..numbers.size { numbers[i] - numbers[i - 1] == step } { step } else { none }
}

expect Values.of([9, 1, 2, 3, 59]).stretches() == [(1, 3), (9, 9), (59, 59)]
expect Values.of([5, 20, 35]).step() == 15
expect Values.of([5, 20, 36]).step() is none

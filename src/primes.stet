// The primes aren't in the catalog, but a pupil who sees a run of them is right to continue it.
import ./catalog { Term }

// Returns the primes for the blanks, if the shown terms are a run of primes and the answers aren't
// the ones that follow.
pub fn also_accepted(shown: [Term], answers: [Term]) -> List<Int>? {
  require not shown.is_empty()
  claim if result is some(accepted) {
    accepted.size == answers.size and accepted != answers and is_run(shown + accepted)
  }

  claim if result is none and is_run(shown) { is_run(shown + answers) }

  if not is_prime(shown[0]) { return none }
  for at in 1..shown.size {
    if shown[at] != next_prime(shown[at - 1]) { return none }
  }

  var following = List<Int>(), prime: Int = shown[shown.size - 1]
  for done in 0..answers.size {
    invariant following.size == done and is_run(shown + following)
    invariant prime == (shown + following)[shown.size + done - 1]

    prime = next_prime(prime)
    following.push(prime)
  }

  if following == answers { none } else { following }
}

fn next_prime(after: Int) -> Int {
  claim is_next_prime(after, result)

  var number = after + 1
  while not is_prime(number) { number += 1 }
  number
}

fn is_prime(number: Int) -> Bool {
  claim result == is_a_prime(number)

  var divisor = 2
  while divisor * divisor <= number {
    if number % divisor == 0 { return false }
    divisor += 1
  }

  prove every factor in 2..number { number % factor != 0 } by {
    small_factor(number, factor, divisor)
  }

  number >= 2
}

// A factor that's past the square root has a partner that isn't.
proof fn small_factor(number: Int, factor: Int, limit: Int) {
  require 2 <= factor < number and limit >= 2 and number < limit * limit
  claim if number % factor == 0 and factor >= limit {
    2 <= number / factor < limit and number % (number / factor) == 0
  }
}

// Whether these are primes in rising order, with none skipped.
spec fn is_run(numbers: [Int]) -> Bool {
  numbers.size > 0
    and is_a_prime(numbers[0])
    and every at in 1..numbers.size { is_next_prime(numbers[at - 1], numbers[at]) }
}

spec fn is_next_prime(before: Int, next: Int) -> Bool {
  before < next
    and is_a_prime(next)
    and every skipped in before + 1..next { not is_a_prime(skipped) }
}

spec fn is_a_prime(number: Int) -> Bool {
  number >= 2 and every factor in 2..number { number % factor != 0 }
}

// A pupil who continues a run of primes finds their numbers in the key, one way or the other.
pub proof fn no_prime_is_marked_wrong(shown: [Term], answers: [Term], theirs: [Int]) {
  require shown.size > 0 and theirs.size == answers.size and is_run(shown + theirs)
  claim if also_accepted(shown, answers) is some(accepted) {
    theirs == accepted
  } else {
    theirs == answers
  }

  key = also_accepted(shown, answers) else answers
  one_continuation(shown + theirs, shown + key, shown.size + theirs.size)
}

// Two runs that begin with the same prime go on in the same way.
proof fn one_continuation(a: [Int], b: [Int], size: Int) {
  require is_run(a) and is_run(b) and a[0] == b[0] and size <= a.size and size <= b.size
  claim every at in 0..size { a[at] == b[at] }
  decreases size

  if size > 1 { one_continuation(a, b, size - 1) }
}

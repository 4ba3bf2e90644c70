// The primes aren't in the catalog, but a pupil who sees a run of them is right to continue it.
import ./catalog { Term }

// Returns the primes for the blanks, if the shown terms are a run of primes and the answers aren't
// the ones that follow.
pub fn also_accepted(shown: [Term], answers: [Term]) -> List<Int>? {
  require not shown.is_empty()

  if not is_prime(shown[0]) { return none }
  for at in 1..shown.size {
    if shown[at] != next_prime(shown[at - 1]) { return none }
  }

  var following = List<Int>(), prime: Int = shown[shown.size - 1]
  for _ in answers {
    prime = next_prime(prime)
    following.push(prime)
  }

  if following == answers { none } else { following }
}

fn next_prime(after: Int) -> Int {
  var number = after + 1
  while not is_prime(number) { number += 1 }
  number
}

fn is_prime(number: Int) -> Bool {
  var divisor = 2
  while divisor * divisor <= number {
    if number % divisor == 0 { return false }
    divisor += 1
  }

  number >= 2
}

// Two sequences that share a run of terms could give each other's answers away.
import ./catalog { Term }

const telling_run = 4

pub fn runs_in(terms: [Term]) -> List<List<Term>> {
  var runs = List<List<Term>>()
  for end in telling_run..=terms.size { runs.push(copy terms[end - telling_run..end]) }
  runs
}

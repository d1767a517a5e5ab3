// Lemmas for the query's claims.

part of query

proof fn sides_keep_their_sizes(own: [QueryTerm], added: [QueryTerm], avoided: [QueryTerm]) {
  require every each in own { each.is_own }
  require added.all(is_added), avoided.all(is_avoided)

  claim (own + added + avoided).count(is_added) == added.size
  claim (own + added + avoided).count(is_avoided) == avoided.size
}

proof fn order_is_ignored(
  term: Str,
  weight: F64,
  before: [QueryTerm],
  after: [QueryTerm],
  options: Options,
) {
  require is_permutation(after, before), is_kept_or_beaten(term, weight, before, options)

  claim is_kept_or_beaten(term, weight, after, options)
}

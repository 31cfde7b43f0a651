// The lemmas behind the counter's claims.
part of combinations

proof fn next_subsets(size: Int, picked: Int) {
  require size >= 0, picked >= 0
  claim subsets(size, picked + 1) * (picked + 1) == subsets(size, picked) * (size - picked)

  if size > 0 {
    next_subsets(size - 1, picked)
    if picked > 0 { next_subsets(size - 1, picked - 1) }
  }
}

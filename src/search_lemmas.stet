// Why each round of `Search.run` keeps its invariants. Only its proof uses these.
part of search

proof fn are_in_batch(ended: [Run], batch: Batch) {
  require runs.is_one_per_penalty(ended, batch)
  claim every run in ended { batch.has(run.penalty) }
}

proof fn only_allowed_are_due(search: Search, so_far: Comparison, ended: [Run]) {
  require is_one_per_run(so_far.trials, ended)
  require every run in ended { search.allows(run.penalty) }
  require if so_far.winner is some(leader) { search.allows(leader.penalty) }
  claim every penalty: Penalty {
    if is_due(penalty, so_far, search.range.step, search.up_to) { search.allows(penalty) }
  }
}

// Adding a round of new penalties leaves one trial for each run, and the best run as the winner.
proof fn rounds_add_up(
  before: Comparison,
  added: Comparison,
  after: Comparison,
  earlier: [Run],
  later: [Run],
  night: Night,
  site: Site,
) {
  require is_choice(before.winner, earlier, night, site) and is_one_per_run(before.trials, earlier)
  require is_choice(added.winner, later, night, site) and is_one_per_run(added.trials, later)
  require every run in later { before.trials.all(trial => trial.penalty != run.penalty) }
  require is_permutation(after.trials, before.trials + added.trials)
  require identical(after.winner, trials.better(before.winner, added.winner))
  claim is_choice(after.winner, earlier + later, night, site)
  claim is_one_per_run(after.trials, earlier + later)
}

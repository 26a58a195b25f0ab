import random

// A contest's work, as the cost of each payment in each of its turns.
data Job { turns: List<List<Int>>, done: Size = 0 }

fn Job.needs(self) -> Int { @turns.sum(turn => turn.sum()) }

// Returns the steps that were spent.
fn work_through(edit jobs: [Job], steps: Int) -> Int {
  var budget = Budget.new(steps)
  take_turns(jobs.size, edit budget, (at, edit share) => {
    turn = replace(edit jobs[at].done, 0)
    for cost in jobs[at].turns[turn] { share.spend(cost) }

    jobs[at].done = turn + 1
    jobs[at].done == jobs[at].turns.size
  }) catch OutOfBudget {}

  steps - budget.left
}

fn one_turn(payments: Size, cost: Int) -> Job { Job { turns: [List.filled(payments, cost)] } }

// It needs `steps` in all, in turns and payments of very different sizes.
fn random_job(steps: Int, edit rng: random.Rng) -> Job {
  var turns: List<List<Int>> = [[]], left = steps
  new_turn_chance = rng.float().powi(3)
  while left > 0 {
    cost = 1 + rng.below(min(left, 1 + (steps >> rng.below(8))))
    turns[turns.size - 1].push(cost)
    left -= cost
    if rng.chance(new_turn_chance) { turns.push([]) }
  }

  Job { turns }
}

test "a job that needs a tenth of an equal share is finished, whatever the others do" (seed: Int) {
  var rng = random.new(seed)
  count = 2 + rng.below(each(2, 40))
  steps = default_budget + rng.below(1 + each(0, 1, 1000) * default_budget)
  tenth = steps / count / 10
  var jobs = List.filled_by(count, _ => random_job(tenth << rng.below(8), edit rng))
  _ = work_through(edit jobs, steps)
  expect jobs.all(job => job.needs() > tenth or job.done == job.turns.size)
}

test "small jobs cost a long turn nothing" {
  var jobs = [one_turn(1, 1000), one_turn(1, 5000), one_turn(90, 1_000_000)]
  expect work_through(edit jobs, default_budget) == 90_006_000
}

test "two long turns only lose their first shares" {
  var jobs = [one_turn(60, 1_000_000), one_turn(20, 1_000_000)]
  expect work_through(edit jobs, default_budget) == 96_000_000
  expect jobs.all(job => job.done == 1)
}

test "a payment that no budget could make leaves the budget to the others" {
  var jobs = [one_turn(1, Int.max_value()), Job { turns: List.filled(99, [1_000_000]) }]
  expect work_through(edit jobs, default_budget) == 99_000_000
}

import random { Rng }

// Stands for a job, whose batches have these numbers of runs.
data Task { batches: List<Int>, kept: Size = 0, start_count: Int = 0 }

fn Task.held(self) -> Int { @batches[..@kept].sum() }

fn Task.carry_on(edit self, budget: Budget) -> Int {
  @start_count += 1
  var counted = @held()
  while @kept < @batches.size {
    counted += @batches[@kept]
    if counted > budget.limit { break }
    @kept += 1
  }

  counted
}

fn work_on(edit tasks: [Budgeted<Task>], budget: Budget) -> Int {
  budget.spend(edit tasks, (_, edit task, share) => task.carry_on(share))
}

// The sizes have nothing to do with the runs, and both vary widely.
fn random_tasks(edit rng: Rng) -> List<Budgeted<Task>> {
  most_bits = rng.below(30)
  List.filled_by(rng.between(1, 1 << rng.below(8)), _ => {
    most = 1 << rng.between(0, most_bits)
    batches = List.filled_by(rng.between(1, 8), _ => rng.between(1, most))
    Budgeted.new(1 << rng.below(17), Task { batches })
  })
}

test "pieces within pieces pass a limit exactly when their runs do, and hold at most twice it" (
  seed: Int,
) {
  var rng = random.new(seed)
  var regions = List.filled_by(rng.below(1 << rng.below(7)), _ => {
    tasks = random_tasks(edit rng)
    Budgeted.new(tasks.sum(task => task.size), tasks)
  })

  total = regions.sum(region => region.rows.sum(task => task.rows.batches.sum()))
  limit = [total, max(total - 1, 0), total >> rng.below(20), 3 * total][rng.below(4)]
  counted =
    Budget.of(limit).spend(edit regions, (_, edit tasks, share) => work_on(edit tasks, share))
  held = regions.sum(region => region.rows.sum(task => task.rows.held()))
  if total <= limit {
    expect counted == total and held == total
  } else {
    expect limit < counted <= total and held <= 2 * limit
  }
}

test "work that just fits is started at most twice, on average over its sources" (seed: Int) {
  var rng = random.new(seed)
  var tasks = random_tasks(edit rng)
  total = tasks.sum(task => task.rows.batches.sum())
  expect work_on(edit tasks, Budget.of(total)) == total
  expect tasks.sum(task => task.size * task.rows.start_count) <= 2 * tasks.sum(task => task.size)
}

test "nothing is started twice under the largest limit" (seed: Int) {
  var rng = random.new(seed)
  var tasks = random_tasks(edit rng)
  _ = work_on(edit tasks, Budget.of(Int.max_value()))
  expect tasks.all(task => task.rows.start_count == 1)
}

fn even_tasks() -> List<Budgeted<Task>> {
  List.filled(1000, Budgeted.new(5, Task { batches: [4, 6] }))
}

test "nothing is started twice if even pieces just fit" {
  var tasks = even_tasks()
  expect work_on(edit tasks, Budget.of(10_000)) == 10_000
  expect tasks.all(task => task.rows.start_count == 1)
}

test "a refusal starts about twice as many pieces as fit, at most" {
  var tasks = even_tasks()
  fitting = each(0, 31, 32, 100, 300)
  expect work_on(edit tasks, Budget.of(10 * fitting)) > 10 * fitting
  expect tasks.count(task => task.rows.start_count > 0) <= 2 * fitting + 32
}

test "one of several large pieces may have nearly all the runs, and still be started once" {
  var tasks = List.filled(8, Budgeted.new(256 * 256, Task { batches: [1] }))
  tasks[each(0..8)].rows.batches = [500, 493]
  expect work_on(edit tasks, Budget.of(1000)) == 1000
  expect tasks.all(task => task.rows.start_count == 1)
}

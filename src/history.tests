import ./config { Value }
import ./trial { Status }

// The ids of the trials in each group.
data Groups { good: List<Int>, poor: List<Int>, pending: List<Int> }

// Each trial has its id as its only value, so its configuration says which trial it is.
fn groups_of(goal: Goal, statuses: [Status], opening_trials: Size = 0) -> Groups {
  trials = List.filled_by(statuses.size, id => {
    config = Config<Text> { values: Map.of_pairs([("id", Value<Text>.integer(id))]) }
    Trial { id, config, status: statuses[id] }
  })

  history = History.of(goal, trials, opening_trials)
  Groups { good: ids(history.good), poor: ids(history.poor), pending: ids(history.pending) }
}

fn ids(configs: [read Config<Text>]) -> List<Int> { configs.map(config => config.integer("id")) }

test "the better group is the best tenth, rounded up, and at most 25" {
  (count, size) =
    each((0, 0), (1, 1), (10, 1), (11, 2), (30, 3), (240, 24), (241, 25), (251, 25), (999, 25))
  rising = List.filled_by(count, id => Status.scored(F64(id)))
  expect groups_of(:minimize, rising).good == List.filled_by(size, rank => rank)
  expect groups_of(:maximize, rising).good == List.filled_by(size, rank => count - 1 - rank)
  expect groups_of(:minimize, rising).poor == List.filled_by(count - size, rank => size + rank)
}

test "trials are grouped by their status, and an abandoned trial is in no group" {
  statuses: List<Status> = [:failed, :abandoned, :scored(2.0), :pending, :scored(1.0)]
  expect groups_of(:minimize, statuses) == Groups { good: [4], poor: [0, 2], pending: [3] }

  // In the opening, only a failure is poor.
  expect groups_of(:minimize, statuses, 3) == Groups { good: [4, 2], poor: [0], pending: [3] }
}

test "of equal scores the earlier ranks higher, even if they're zeros of opposite signs" {
  first = each(0.0, -0.0)
  tied = List.filled_by(30, id => Status.scored(if id % 2 == 0 { first } else { -first }))
  goal = each(Goal.all)
  expect groups_of(goal, tied + List.filled(30, Status.failed)).good == [0, 1, 2]
  expect groups_of(goal, tied).good == List.filled_by(30, id => id)
}

fn scores(score: F64, count: Size) -> List<Status> { List.filled(count, Status.scored(score)) }

test "a better trial has to beat half of the finished ones" {
  expect groups_of(:minimize, scores(1.0, 29) + scores(0.0, 1)).good == [29]
  expect groups_of(:minimize, scores(0.0, 1) + scores(1.0, 15) + scores(2.0, 14)).good == [0]
  expect groups_of(:minimize, scores(0.0, 1) + scores(1.0, 14) + scores(2.0, 15)).good == [0, 1, 2]
}

test "it's a plateau once more than half of the finished trials tie for the best score" {
  poor = List.filled(10, each(Status.scored(2.0), Status.failed))
  unfinished = List.filled(30, each(Status.pending, Status.abandoned))
  expect groups_of(:minimize, scores(1.0, 10) + poor + unfinished).good.size <= 2
  expect groups_of(:minimize, scores(1.0, 11) + poor + unfinished).good.size == 11
}

import ./src/beliefs { drawn_from, firm, loose, reordered }
import ./src/consistency { barely_accepted }
import ./src/digits { Places }
import ./src/plain

const mixed_targets: List<List<F64>> = [[1.0, -0.6, 0.3], [-0.6, 1.0, 0.0], [0.3, 0.0, 1.0]]

fn joined<T: Ordered + Copy>(
  columns: [List<T>],
  targets: [List<F64>],
  seed: Int = 1,
  on_contradiction: OnContradiction = :refuse,
) -> Joined<List<T>> {
  var rng = random.new(seed)
  join(columns, targets, edit rng, on_contradiction)
}

// Columns that hold each number below `row_count` once.
fn counting(column_count: Size, row_count: Size) -> List<List<Int>> {
  List.filled(column_count, List.filled_by(row_count, row => row))
}

fn miss<Row>(result: Joined<Row>, i: Int, j: Int) -> F64 {
  ((result.achieved[i][j] else panic("a constant column")) - result.targets[i][j]).abs()
}

fn largest_miss<Row>(result: Joined<Row>) -> F64 {
  var largest = 0.0
  for i in 0..result.achieved.size {
    for j in 0..result.achieved.size { largest = max(largest, miss(result, i, j)) }
  }

  largest
}

fn expect_faithful<T: Ordered + Copy>(columns: [List<T>], result: Joined<List<T>>) {
  expect result.rows.all(row => row.size == columns.size)
  returned = List.filled_by(columns.size, i => result.rows.map(row => row[i]))
  for i, column in returned {
    expect column.sorted() == columns[i].sorted()
    for j, other in returned {
      expect plain.agree(result.achieved[i][j], plain.spearman(column, other))
    }
  }
}

type RowCount = Int where 0 <= it <= 30

test "columns keep their values, and the report describes the rows" (
  column_count: plain.Width,
  row_count: RowCount,
  entries: List<plain.Tenths>,
  seed: u32,
) {
  var rng = random.new(seed)
  columns = plain.tied_columns(column_count, row_count, 128, edit rng)
  targets = plain.targets_from(column_count, entries)
  result = joined(columns, targets, seed, :repair)
  expect_faithful(columns, result)
  expect repair(targets) == Settled { targets: result.targets, repairs: result.repairs }
}

test "awkward targets are repaired and joined without a panic" (
  column_count: plain.Width,
  row_count: RowCount,
  seed: u32,
) {
  columns = counting(column_count, row_count)
  expect_faithful(
    columns,
    joined(columns, plain.awkward_targets(column_count, seed), seed, :repair),
  )
}

test "text and tuples can be joined" {
  words: List<List<Text>> = [["pear", "fig", "fig", "apple"], ["S", "M", "L", ""]]
  expect_faithful(words, joined(words, plain.all_pairs(2, 0.5)))
  versions: List<List<(Int, Int)>> = [[(1, 2), (1, 10), (0, 9)], [(3, 0), (2, 5), (2, 5)]]
  expect_faithful(versions, joined(versions, plain.all_pairs(2, -0.5)))
}

test "floats keep their very bits" {
  odd: List<F64> = [0.0, -0.0, F64.infinity(), 5e-324, -0.0, F64.min_value()]
  rows = joined([odd, odd], plain.all_pairs(2, 0.3)).rows
  column = each(0, 1)
  expect rows.map(row => row[column].bits()).sorted() == odd.map(x => x.bits()).sorted()
}

test "columns move together as requested" {
  expect largest_miss(joined(counting(3, 100), mixed_targets, each(0..20))) < 0.01
  expect largest_miss(joined(counting(3, 1000), mixed_targets, each(0..20))) < 0.001
}

test "columns with many ties meet their targets too" {
  variety = each(2, 5)
  columns = counting(3, 2000).map(column => column.map(value => value % variety))
  expect largest_miss(joined(columns, mixed_targets, each(0..5))) < 0.01
}

// With passes that overshot, some of these seeds missed by 0.3.
test "columns with a rare value meet their targets" {
  columns = counting(3, 1000).map(column => column.map(value => Int(value % 20 == 0)))
  expect largest_miss(joined(columns, plain.all_pairs(3, 0.5), each(0..50))) < 0.02
}

// The most that these two columns can have is 0.0547.
test "a value that comes once in a thousand rows meets a target that's within its reach" {
  rare = List.filled_by(30_000, row => Int(row % 1000 == 0))
  prices = List.filled_by(30_000, row => row)
  expect largest_miss(joined([rare, prices], plain.all_pairs(2, 0.05), each(0..3))) < 0.002
}

// Normal scores can't quite reach targets at the edge of what's possible. The worst of 60,000 such
// tables missed by 0.033.
test "any targets, once repaired, are nearly met" (
  column_count: plain.Width,
  entries: List<plain.Tenths>,
  seed: u32,
) {
  targets = plain.targets_from(column_count, entries)
  expect largest_miss(joined(counting(column_count, 1000), targets, seed, :repair)) < 0.04
}

test "a target that ties put out of reach gets the closest that there is" {
  rare = List.filled_by(200, row => Int(row >= 190))
  prices = List.filled_by(200, row => row)
  result = joined([rare, prices], plain.all_pairs(2, 0.9))
  expect plain.agree(result.achieved[0][1], plain.spearman(rare, prices))
}

// A column that says yes in one row out of `rarity`.
fn event(row_count: Size, rarity: Int) -> List<Int> {
  List.filled_by(row_count, row => Int(row % rarity == 0))
}

// Joins an event, a price and a demand, with the event as column `event_at`. The targets and the
// result are for event and price, event and demand, and price and demand.
fn with_event(columns: [List<Int>], wanted: [F64], event_at: Int, seed: Int) -> List<F64> {
  var order: List<Int> = [1, 2]
  order.insert(event_at, 0)
  targets = plain.table_of(3, (i, j) => wanted[order[i] + order[j] - 1])
  result = joined(order.map(at => columns[at]), targets, seed)
  expect result.targets == targets and result.repairs.is_empty()

  var achieved = List.filled(3, 0.0)
  for (i, j) in [(0, 1), (0, 2), (1, 2)] {
    achieved[order[i] + order[j] - 1] = result.achieved[i][j] else panic("a constant column")
  }

  achieved
}

test "a rare event that falls short doesn't pull price and demand off their target" {
  columns = [event(10_000, 20)] + counting(2, 10_000)
  achieved = with_event(columns, [0.5, 0.5, -0.5], each(0..3), each(0..2))
  expect achieved[2].is_near(-0.5, 0.005)
  expect achieved[0] >= 0.18 and achieved[1] >= 0.18
}

test "columns whose values each fill at most a tenth of the rows come before an event too" {
  prices = List.filled_by(10_000, row => row % 10)
  demands = List.filled_by(10_000, row => row % 100)
  achieved = with_event([event(10_000, 10), prices, demands], [0.4, 0.4, -0.6], each(0..3), 1)
  expect achieved[2].is_near(-0.6, 0.005)
  expect achieved[0] >= 0.2 and achieved[1] >= 0.2
}

test "a rare event meets its targets if there's room for them" {
  wanted = [0.3, -0.2, -0.6]
  achieved = with_event([event(10_000, 20)] + counting(2, 10_000), wanted, each(0..3), 1)
  for at in 0..3 { expect achieved[at].is_near(wanted[at], 0.005) }
}

test "a rare event that can't reach one target still meets its other one" {
  achieved = with_event([event(10_000, 20)] + counting(2, 10_000), [0.6, -0.2, -0.6], each(0..3), 1)
  expect achieved[0] >= 0.36
  expect achieved[1].is_near(-0.2, 0.005) and achieved[2].is_near(-0.6, 0.005)
}

// Holds two columns from `counting` as they were returned, gives them normal scores, and tries an
// event on the rows that lie furthest in each of 72 directions. Returns its least distance from
// `wanted`.
fn least_event_miss(prices: [Int], demands: [Int], yes_count: Int, wanted: [F64]) -> F64 {
  var rng = random.new(1)
  draws = List.filled_by(10 * prices.size, _ => rng.normal()).sorted()
  normal = List.filled_by(prices.size, value => draws[10 * value + 5])
  (price_ranks, demand_ranks) = (Ranking.of(prices).ranks, Ranking.of(demands).ranks)

  var least = F64.infinity()
  for degrees in 2..360 by 5 {  // On a diagonal, two equal columns would cancel out.
    (cos, sin) = (F64(degrees).to_radians().cos(), F64(degrees).to_radians().sin())
    along = List.filled_by(prices.size, at => cos * normal[prices[at]] + sin * normal[demands[at]])
    cut = along.sorted()[along.size - yes_count]
    table =
      correlations([Ranking.of(along.map(score => score >= cut)).ranks, price_ranks, demand_ranks])
    if table[0][1] is some(with_price) and table[0][2] is some(with_demand) {
      least = min(least, (with_price - wanted[0]).hypot(with_demand - wanted[1]))
    }
  }

  least
}

// The search leans toward meeting the smaller target, as it has to when only the other is out of
// reach, so it isn't quite the least distance. The worst of 10,000 tables was 0.04 further.
test "an event comes nearly as close to its targets as price and demand leave room for" (
  tenths: [plain.Tenths; 3],
  seed: u32,
) {
  columns = [event(1000, 20)] + counting(2, 1000)
  result = joined(columns, plain.targets_from(3, tenths), seed, :repair)
  (prices, demands) = (result.rows.map(row => row[1]), result.rows.map(row => row[2]))
  least = least_event_miss(prices, demands, 50, result.targets[0][1..])
  expect miss(result, 0, 1).hypot(miss(result, 0, 2)) <= least + 0.05
}

// The first two kinds are a row apart, on either side of being coarse.
fn drawn_column(row_count: Size, edit rng: Rng) -> List<Int> {
  match rng.below(8) {
    0 => List.filled_by(row_count, row => max(row, row_count / 10 - 1))
    1 => List.filled_by(row_count, row => min(row, row_count - row_count / 10 - 1))
    2 => List.filled_by(row_count, row => row % 10)
    3 | 4 => event(row_count, [1, 2, 5, 20, 100][rng.below(5)])
    else => List.filled_by(row_count, row => row)
  }
}

type ManyColumns = Int where 3 <= it <= 20

test "fine columns meet their targets as closely as they would alone" (
  column_count: ManyColumns,
  seed: u32,
) {
  var rng = random.new(seed)
  row_count = [column_count + 1, 100, 1000][rng.below(3)]
  columns = List.filled_by(column_count, _ => drawn_column(row_count, edit rng))
  strength = 0.1 + 0.9 * rng.float()
  drawn = columns.map(_ => columns.map(_ => strength * (2.0 * rng.float() - 1.0)))
  together = joined(columns, plain.table_of(column_count, (i, j) => drawn[i][j]), seed, :repair)

  fine = List.filled_by(column_count, i => i).filter(i => not plain.is_coarse(columns[i]))
  targets = plain.table_of(fine.size, (a, b) => together.targets[fine[a]][fine[b]])
  alone = joined(fine.map(i => columns[i]), targets, seed)
  for a, i in fine {
    for b, j in fine { expect miss(together, i, j) <= miss(alone, a, b) + 0.01 }
  }
}

test "a constant column has no correlation, and doesn't disturb the others" {
  columns = counting(2, 1000) + [List.filled(1000, 7)]
  achieved = joined(columns, mixed_targets).achieved
  expect achieved[2].all(correlation => correlation is none)
  expect achieved[0][1] is some(correlation) and correlation.is_near(-0.6, 0.001)
}

test "a constant column's targets don't hold two yes-or-no columns back from theirs" {
  rare = List.filled_by(2000, row => Int(row % 20 == 0))
  targets: List<List<F64>> = [[1.0, 0.5, 0.5], [0.5, 1.0, -0.5], [0.5, -0.5, 1.0]]
  achieved = joined([rare, rare, List.filled(2000, 7)], targets, each(0..3)).achieved
  expect achieved[0][1] is some(correlation) and correlation.is_near(0.5, 0.02)
}

test "the targets of constant columns make no difference to the rows" (
  column_count: plain.Width,
  row_count: RowCount,
  entries: List<plain.Tenths>,
  seed: u32,
) {
  var rng = random.new(seed)
  columns = plain.tied_columns(column_count, row_count, 8, edit rng)
  is_constant = columns.map(column => column.all(value => value == column[0]))
  targets = repair(plain.targets_from(column_count, entries)).targets
  blanked = plain.table_of(column_count, (i, j) => {
    if is_constant[i] or is_constant[j] { 0.0 } else { targets[i][j] }
  })

  expect joined(columns, targets, seed).rows == joined(columns, blanked, seed).rows
}

test "targets of 1 and -1 are met exactly" {
  targets: List<List<F64>> = [
    [1.0, 1.0, -1.0, 0.4],
    [1.0, 1.0, -1.0, 0.4],
    [-1.0, -1.0, 1.0, -0.4],
    [0.4, 0.4, -0.4, 1.0],
  ]

  row_count = each(2, 3, 4, 5, 1000)
  rows = joined(counting(4, row_count), targets, each(0..5)).rows
  expect rows.all(row => row[1] == row[0] and row[2] == row_count - 1 - row[0])
}

test "contradictory targets are refused unless a repair is asked for" {
  var rng = random.new(1)
  targets = plain.all_pairs(3, -0.9)
  expect join(counting(3, 10), targets, edit rng) fails :contradictory([0, 1, 2])
  expect join(counting(3, 10), targets, edit rng, :repair).repairs.size == 3
}

test "columns that can't be joined are refused" {
  targets = plain.all_pairs(2, 0.5)
  expect joined<Int>([[1, 2], [1, 2, 3]], targets) fails :uneven(1)
  expect joined<F64>([[1.0, 2.0], [F64.nan(), 2.0]], targets) fails :unordered(1, 0)
  expect joined(counting(each(0, 1, 3), 5), targets) fails :wrong_shape
}

test "the random numbers decide the rows" {
  (columns, targets) = (counting(2, 50), plain.all_pairs(2, 0.5))
  expect joined(columns, targets, 7) == joined(columns, targets, 7)
  expect joined(columns, targets, 7).rows.sorted() != joined(columns, targets, 8).rows.sorted()
}

test "a second join from the same generator gets new rows" {
  (columns, targets) = (counting(2, 50), plain.all_pairs(2, 0.5))
  var rng = random.new(7)
  first = join(columns, targets, edit rng)
  expect join(columns, targets, edit rng).rows.sorted() != first.rows.sorted()
}

test "the three ways to join give the same rows from the same seed" (
  pairs: List<(plain.Tenths, Text)>,
  tenths: plain.Tenths,
  seed: u32,
) {
  columns = [pairs.map(pair => "{pair.0}"), pairs.map(pair => pair.1)]
  target = F64(tenths) / 10.0
  rows = joined(columns, plain.all_pairs(2, target), seed).rows.map(row => (row[0], row[1]))

  var rng = random.new(seed)
  expect join_pair(columns[0], columns[1], target, edit rng).rows == rows

  rng = random.new(seed)
  plan = arrange(columns.map(column => Ranking.of(column)), plain.all_pairs(2, target), edit rng)
  expect plan.rows.map(at => (columns[0][at[0]], columns[1][at[1]])) == rows
}

test "sorted input doesn't come back sorted" {
  rows = joined(counting(2, 1000), plain.all_pairs(2, 0.9)).rows
  column = each(0, 1)
  drift = plain.spearman(rows.map(row => row[column]), List.filled_by(1000, row => row))
  expect drift is some(correlation) and correlation.abs() < 0.1
}

test "customers in one tier aren't matched to spending in the order of their list" {
  tiers = List.filled_by(10_000, row => row % 2)
  spending = List.filled_by(10_000, row => row)
  var rng = random.new(each(0..3))
  plan = arrange([Ranking.of(tiers), Ranking.of(spending)], plain.all_pairs(2, 0.6), edit rng)
  expect miss(plan, 0, 1) <= 0.005
  for tier in 0..2 {
    rows = plan.rows.filter(at => tiers[at[0]] == tier)
    drift = correlations([0, 1].map(i => Ranking.of(rows.map(at => at[i])).ranks))[0][1]
    expect drift is some(correlation) and correlation.abs() <= 0.06
  }
}

test "two pairs of tied values come in each of their four orders" {
  columns = [Ranking.of([1, 1, 2, 2]), Ranking.of([10, 20, 30, 40])]
  var counts = Map<List<Int>, Int>()
  for seed in 0..1000 {
    var rng = random.new(seed)
    plan = arrange(columns, plain.all_pairs(2, 1.0), edit rng)
    expect plan.achieved[0][1]?.round_to(4) == 0.8944
    counts.increment(plan.rows.sorted_by(at => at[1]).map(at => at[0]))
  }

  expect counts.keys().sorted() == [[0, 1, 2, 3], [0, 1, 3, 2], [1, 0, 2, 3], [1, 0, 3, 2]]
  expect counts.all((_, count) => 190 <= count <= 310)
}

// By chance, the correlation among n rows has a standard deviation of about 1 / sqrt(n).
test "among tied rows, a value's place in its list is unrelated to anything else" (
  column_count: plain.Width,
  entries: List<plain.Tenths>,
  seed: u32,
) {
  var rng = random.new(seed)
  columns = List.filled_by(column_count, _ => drawn_column(1000, edit rng))
  rankings = columns.map(column => Ranking.of(column))
  plan = arrange(rankings, plain.targets_from(column_count, entries), edit rng, :repair)
  for i, column in columns {
    for _, rows in plan.rows.group_by(at => column[at[i]]) {
      if rows.size < 50 { continue }
      var compared: List<List<Int>> = [rows.map(at => at[i]), List.filled_by(rows.size, row => row)]
      for j, other in columns {
        if j != i {
          compared.append([rows.map(at => at[j]), rows.map(at => other[at[j]])])
        }
      }

      for drift in correlations(compared.map(values => Ranking.of(values).ranks))[0][1..] {
        if drift is some(correlation) { expect correlation.abs() < 6.0 / F64(rows.size).sqrt() }
      }
    }
  }
}

test "every order of tied values is equally likely, even beside a column that ties the same way" {
  tied = Ranking.of([1, 2, 1, 1])
  columns = [tied, tied, Ranking.of([10, 20, 30, 40])]
  var counts = Map<List<List<Int>>, Int>()
  for seed in 0..3600 {
    var rng = random.new(seed)
    counts.increment(
      arrange(columns, plain.all_pairs(3, 1.0), edit rng).rows.sorted_by(at => at[2])
    )
  }

  expect counts.size == 6 * 6
  expect counts.all((_, count) => 60 <= count <= 140)
}

test "0.0 and -0.0 are equally likely to come first" {
  values = [0.0, -0.0, 1.0]
  var negative_first = 0
  for seed in 0..1000 {
    var rng = random.new(seed)
    result = join_pair(values, [10, 20, 30], 1.0, edit rng)
    expect result.achieved[0][1]?.round_to(4) == 0.866
    placed = result.rows.sorted_by(row => row.1).map(row => row.0.bits())
    expect placed[2] == values[2].bits()
    expect placed.sorted() == values.map(value => value.bits()).sorted()
    negative_first += Int(placed[0] == values[1].bits())
  }

  expect 430 <= negative_first <= 570
}

test "a pair of columns can have different types" (
  pairs: List<(Text, plain.Tenths)>,
  tenths: plain.Tenths,
  seed: u32,
) {
  (names, numbers) = (pairs.map(pair => pair.0), pairs.map(pair => pair.1))
  var rng = random.new(seed)
  result = join_pair(names, numbers, F64(tenths) / 10.0, edit rng)
  (new_names, new_numbers) = (result.rows.map(row => row.0), result.rows.map(row => row.1))
  expect new_names.sorted() == names.sorted() and new_numbers.sorted() == numbers.sorted()
  expect plain.agree(result.achieved[0][1], plain.spearman(new_names, new_numbers))
  expect result.repairs.is_empty()
}

test "a pair is refused for the same reasons as a table" {
  var rng = random.new(1)
  expect join_pair([1, 2], ["a"], 0.5, edit rng) fails :uneven(1)
  expect join_pair([1, 2], [1.0, F64.nan()], 0.5, edit rng) fails :unordered(1, 1)
  expect join_pair([1, 2], [3, 4], each(1.5, F64.nan()), edit rng) fails :out_of_range(0, 1)
}

test "each message names the place that it's about" {
  cases: List<(Refusal, Text)> = [
    (:unordered(1, 2), "column 1 has a NaN in row 2, so it can't be ranked"),
    (:uneven(1), "column 1 doesn't have as many values as column 0"),
    (:wrong_shape, "the targets need one row and one column for each column of values"),
    (:out_of_range(1, 2), "the target for columns 1 and 2 isn't a number from -1 to 1"),
    (:diagonal_not_one(1), "the target for column 1 with itself isn't 1"),
    (:not_symmetric(1, 2), "columns 1 and 2 have two different targets"),
    (:contradictory([0, 2, 3]), "the targets among columns [0, 2, 3] contradict one another"),
    (:invalid_belief(1, :no_such_column), "belief 1 names a column that isn't there"),
    (:invalid_belief(1, :same_column), "belief 1 names a column with itself"),
    (:invalid_belief(1, :repeated_pair), "belief 1 names the same pair as an earlier one"),
    (:invalid_belief(1, :out_of_range), "belief 1 has a target that isn't a number from -1 to 1"),
    (:invalid_places(7), "the number of decimal places has to be from 1 to 6, not 7"),
  ]

  for (reason, message) in cases { expect "{reason}" == message }
  expect "{Unordered { row: 2 }}" == "the value in row 2 has a NaN, so it can't be ranked"
  change = Repair { first: 1, second: 2, requested: -0.9, repaired: -0.5 }
  expect "{change}" == "the target for columns 1 and 2 was changed from -0.9 to -0.5"
  missed = Shortfall { first: 1, second: 2, target: 0.6, achieved: 0.37 }
  expect "{missed}" == "columns 1 and 2 had a target of 0.6, but achieved 0.37"
  expect "{Shortfall { ..missed, achieved: none }}"
    == "columns 1 and 2 had a target of 0.6, but one is constant"
}

data Version { major: Int, minor: Int }
Version is Ordered

test "any number of columns can have different types" {
  prices = List.filled_by(300, i => F64(i * 7 % 300) / 4.0)
  versions = List.filled_by(300, i => Version { major: i % 3, minor: i % 7 })
  is_windy = List.filled_by(300, i => i % 3 == 0)
  columns = [Ranking.of(prices), Ranking.of(versions), Ranking.of(is_windy)]
  var rng = random.new(1)
  expect arrange(columns, plain.all_pairs(3, -0.9), edit rng) fails :contradictory([0, 1, 2])

  plan = arrange(columns, mixed_targets, edit rng)
  for i in 0..3 {
    expect plan.rows.map(row => row[i]).sorted() == List.filled_by(300, at => at)
  }

  new_prices = plan.rows.map(row => prices[row[0]])
  new_versions = plan.rows.map(row => versions[row[1]])
  new_is_windy = plan.rows.map(row => is_windy[row[2]])
  expect plain.agree(plan.achieved[0][1], plain.spearman(new_prices, new_versions))
  expect plain.agree(plan.achieved[0][2], plain.spearman(new_prices, new_is_windy))
  expect largest_miss(plan) < 0.01
}

fn bits_of(targets: [List<F64>]) -> List<List<u64>> {
  targets.map(row => row.map(target => target.bits()))
}

// Just these targets change, to these very numbers, and they're listed.
fn expect_repairs(given: [List<F64>], places: Int, changes: [(Int, Int, F64)]) {
  settled = repair(given, places)
  expect settled.repairs.map(change => (change.first, change.second, change.repaired.bits()))
    == changes.map(((i, j, target)) => (i, j, target.bits()))

  var wanted = copy given
  for (i, j, target) in changes { (wanted[i][j], wanted[j][i]) = (target, target) }
  expect bits_of(settled.targets) == bits_of(wanted)
}

const opposed_three: List<(Int, Int, F64)> = [(0, 1, -0.9), (0, 2, -0.9), (1, 2, -0.9)]
const opposed_three_repaired: List<(Int, Int, F64)> = [(0, 1, -0.5), (0, 2, -0.5), (1, 2, -0.5)]

test "places shorten the repaired targets, and no others" {
  given = plain.zeros_except(5, opposed_three + [(3, 4, 0.12345)])
  expect_repairs(given, each(1, 2, 6), opposed_three_repaired)
}

test "repaired targets are rounded to their nearest if those agree" {
  given = plain.zeros_except(3, [(0, 1, 1.0), (1, 2, 1.0)])
  expect_repairs(given, 2, [(0, 1, 0.76), (0, 2, 0.16), (1, 2, 0.76)])
}

test "a target that's rounded back to what was given isn't listed" {
  given = plain.zeros_except(3, [(0, 1, 0.9), (0, 2, 0.7), (1, 2, 0.3)])
  expect_repairs(given, 2, [(0, 1, 0.89)])
  expect repair(given).repairs.size == 3
}

test "a target is rounded the other way if the nearest would contradict" {
  given = plain.zeros_except(3, [(0, 1, 0.9), (0, 2, 0.9), (1, 2, 0.6)])
  expect_repairs(given, 3, [(0, 1, 0.895), (0, 2, 0.895), (1, 2, 0.603)])
}

test "no target is rounded to -0" {
  expect_repairs(plain.zeros_except(4, opposed_three + [(0, 3, 0.01)]), 1, [
    (0, 1, -0.5),
    (0, 2, -0.5),
    (0, 3, 0.0),
    (1, 2, -0.5),
  ])
}

test "a table that agrees isn't rounded" {
  expect_repairs(plain.zeros_except(3, [(0, 1, 0.12345), (1, 2, -0.6789)]), 1, [])
}

// Joins and arranges with places, and then from the table that came back.
fn expect_same_rows(columns: [List<Int>], given: [List<F64>], places: Int, seed: Int) {
  settled = repair(given, places)
  rankings = columns.map(column => Ranking.of(column))
  var rngs = [random.new(seed); 4]
  expect join(columns, given, edit rngs[0], :repair, places)
    == Joined { ..join(columns, settled.targets, edit rngs[1]), repairs: settled.repairs }
  expect arrange(rankings, given, edit rngs[2], :repair, places)
    == Joined { ..arrange(rankings, settled.targets, edit rngs[3]), repairs: settled.repairs }
}

test "the rows are those of the rounded table" {
  given = plain.zeros_except(3, [(0, 1, -0.8), (0, 2, 0.7)])
  expect_repairs(given, 5, [(0, 1, -0.76167), (0, 2, 0.66668), (1, 2, -0.02484)])
  expect_same_rows(counting(3, 1000), given, 5, each(0..3))
}

test "any table can be joined with places, and gives the rows of the one that's returned" (
  column_count: plain.Width,
  row_count: RowCount,
  entries: List<plain.Tenths>,
  places: Places,
  seed: u32,
) {
  for given in [
    plain.targets_from(column_count, entries),
    plain.awkward_targets(column_count, seed),
  ] {
    expect_same_rows(counting(column_count, row_count), given, places, seed)
    expect repair(given, places).repairs.all(change => plain.has_places(change.repaired, places))
  }
}

test "any other number of places is refused, and the generator is left as it was" {
  given = each(
    plain.zeros_except(3, [(0, 1, 1.0), (1, 2, 1.0)]),
    plain.zeros_except(3, [(0, 1, 0.12345), (1, 2, -0.6789)]),
  )

  places = each(0, 7, -1, Int.min_value(), Int.max_value())
  on_contradiction = each(OnContradiction.all)
  columns = counting(3, 10)
  rankings = columns.map(column => Ranking.of(column))
  var rng = random.new(1), fresh = random.new(1)
  expect repair(given, places) fails :invalid_places(named) and named == places
  expect join(columns, given, edit rng, on_contradiction, places) fails :invalid_places(_)
  expect arrange(rankings, given, edit rng, on_contradiction, places) fails :invalid_places(_)
  expect rng.float() == fresh.float()
}

test "giving places doesn't ask for a repair" {
  var rng = random.new(1)
  expect join(counting(3, 10), plain.all_pairs(3, -0.9), edit rng, places: 2) fails :contradictory([
    0, 1, 2,
  ])
}

fn believed<T: Ordered + Copy>(
  columns: [List<T>],
  beliefs: [Belief],
  seed: Int = 1,
  on_contradiction: OnContradiction = :refuse,
) -> JoinedBeliefs<List<T>> {
  var rng = random.new(seed)
  join_beliefs(columns, beliefs, edit rng, on_contradiction)
}

test "two beliefs are met as they were given, and so is the blank between them" {
  (columns, seed) = (counting(3, 1000), each(0..3))
  result = believed(columns, [loose(0, 1, -0.8), loose(2, 0, 0.7)], seed)
  expect result.targets[0] == [1.0, -0.8, 0.7] and result.targets[1][2].is_near(-0.56, 1e-15)
  expect result.repairs.is_empty() and result.shortfalls.is_empty()

  from_table = joined(columns, result.targets, seed)
  expect from_table.rows == result.rows and from_table.achieved == result.achieved
  expect largest_miss(from_table) <= 0.005
  expect believed(columns, [loose(2, 0, 0.7), loose(0, 1, -0.8)], seed) == result
}

test "a firm belief that ties put out of reach is a shortfall, and a blank isn't" {
  beliefs = [firm(0, 1, 0.6), loose(1, 2, -0.5)]
  result = believed([event(10_000, 20)] + counting(2, 10_000), beliefs)
  expect result.targets[0][2] == -0.3 and result.repairs.is_empty()
  expect result.shortfalls
    == [Shortfall { first: 0, second: 1, target: 0.6, achieved: result.achieved[0][1] }]
  expect result.achieved[0][1] is some(achieved) and 0.36 <= achieved <= 0.38

  never_yes = believed([List.filled(10_000, 0)] + counting(2, 10_000), beliefs)
  expect never_yes.targets == result.targets
  expect never_yes.shortfalls == [Shortfall { first: 0, second: 1, target: 0.6, achieved: none }]
}

// Two untied columns of three rows can only have a correlation of 1, 0.5, -0.5 or -1.
test "a miss of more than 0.01 either way is a shortfall" {
  for (target, count) in [(0.489, 1), (0.491, 0), (0.509, 0), (0.511, 1)] {
    result = believed(counting(2, 3), [loose(1, 0, target)])
    expect result.achieved[0][1] == 0.5 and result.shortfalls.size == count
  }
}

test "a refusal of beliefs leaves the generator as it was" {
  var rng = random.new(1)
  first = loose(0, 1, 0.5)
  second = each(
    loose(0, 3, 0.5),
    loose(-1, 2, 0.5),
    loose(2, 2, 1.0),
    loose(1, 0, 0.5),
    loose(0, 2, 1.01),
    loose(0, 2, F64.nan()),
  )

  columns = counting(3, 10)
  rankings = columns.map(column => Ranking.of(column))
  expect join_beliefs(columns, [first, second], edit rng, :repair) fails :invalid_belief(1, _)
  expect arrange_beliefs(rankings, [first, second], edit rng, :repair) fails :invalid_belief(1, _)
  expect repair_beliefs(3, [first, second]) fails :invalid_belief(1, _)

  opposed = [loose(0, 1, -0.9), loose(0, 2, -0.9), loose(1, 2, -0.9)]
  expect join_beliefs(columns, opposed, edit rng) fails :contradictory([0, 1, 2])
  expect arrange_beliefs(rankings, opposed, edit rng) fails :contradictory([0, 1, 2])
  expect join_beliefs<Int>([[1, 2], [1]], [first], edit rng) fails :uneven(1)
  expect join_beliefs<F64>([[1.0], [F64.nan()]], [first], edit rng) fails :unordered(1, 0)

  var fresh = random.new(1)
  expect rng.float() == fresh.float()
}

test "beliefs give the rows of their table, and every one that's missed is listed" (
  column_count: plain.Width,
  row_count: RowCount,
  entries: List<plain.Tenths>,
  seed: u32,
) {
  var rng = random.new(seed)
  columns = plain.tied_columns(column_count, row_count, 128, edit rng)
  named = plain.with_blanks(plain.targets_from(column_count, entries), edit rng)
  beliefs = drawn_from(named, 1 + rng.below(5), edit rng)
  settled = repair_beliefs(column_count, beliefs) catch _ {
    expect believed(columns, beliefs, seed, :repair) fails :contradictory(_)
    return
  }

  result = believed(columns, reordered(beliefs, edit rng), seed, :repair)
  from_table = joined(columns, settled.targets, seed)
  expect (result.targets, result.repairs) == (settled.targets, settled.repairs)
  expect (result.rows, result.achieved) == (from_table.rows, from_table.achieved)

  var missed = List<Shortfall>()
  for first, row in result.achieved {
    for second, achieved in row {
      if second <= first or named[first][second] is none { continue }
      if achieved is none or miss(from_table, first, second) > 0.01 {
        missed.push(Shortfall { first, second, target: result.targets[first][second], achieved })
      }
    }
  }

  expect result.shortfalls == missed

  rng = random.new(seed)
  plan = arrange_beliefs(columns.map(column => Ranking.of(column)), beliefs, edit rng, :repair)
  expect plan.rows.map(at => List.filled_by(column_count, i => columns[i][at[i]])) == result.rows
  expect (plan.targets, plan.repairs, plan.shortfalls) == (settled.targets, settled.repairs, missed)
}

test "a slight contradiction among 200 columns doesn't touch three that have no link to it" {
  given = plain.table_of(203, (i, j) => {
    if j < 200 { (F64(j - i) / 10.0).cos().round_to(9) } else if i < 200 { 0.0 } else { 0.3 }
  })

  settled = repair(given)
  expect not settled.repairs.is_empty()
  expect settled.repairs.filter(change => change.second >= 200) == []
  expect bits_of(settled.targets[200..]) == bits_of(given[200..])
}

// Well inside the edge, on it, or as far past it as is allowed.
fn agreeing_group(edit rng: Rng) -> List<List<F64>> {
  mixed = plain.mixed_targets(9, 2 + rng.below(10), edit rng)
  if rng.below(2) == 0 { mixed } else { barely_accepted(mixed) }
}

// A plain contradiction, an awkward one, or one whose repair is as slight as noise.
fn contradicting_group(edit rng: Rng) -> List<List<F64>> {
  match rng.below(3) {
    0 => plain.all_pairs(3 + rng.below(5), -0.9)
    1 => plain.awkward_targets(7, u32(rng.below(1 << 32)))
    else => plain.all_pairs(14, (-1.0 - 1.1e-8) / 13.0)
  }
}

// Returns a table that has these two in it, in any order, and the columns of the second.
fn shuffled_together(
  first: [List<F64>],
  second: [List<F64>],
  edit rng: Rng,
) -> (List<List<F64>>, List<Int>) {
  var is_second = List.filled(first.size, false) + List.filled(second.size, true)
  rng.shuffle(edit is_second)
  columns = List.filled_by(is_second.size, i => i).filter(i => is_second[i])
  (plain.side_by_side(first, second, column => is_second[column]), columns)
}

fn expect_untouched(settled: Settled, columns: [Int], given: [List<F64>]) {
  expect columns.all(i => bits_of([settled.targets[i]]) == bits_of([given[i]]))
  expect not settled.repairs.any(change => columns.has(change.first) or columns.has(change.second))
}

test "a separate group that agrees comes back exactly, with or without places" (
  places: Places,
  seed: u32,
) {
  var rng = random.new(seed)
  (contradicting, agreeing) = (contradicting_group(edit rng), agreeing_group(edit rng))
  (given, columns) = shuffled_together(contradicting, agreeing, edit rng)
  expect_untouched(repair(given), columns, given)
  expect_untouched(repair(given, places), columns, given)
}

test "a separate group that agrees comes back exactly from beliefs too" (seed: u32) {
  var rng = random.new(seed)
  (contradicting, agreeing) = (plain.awkward_targets(4, seed), agreeing_group(edit rng))
  (given, columns) = shuffled_together(contradicting, agreeing, edit rng)
  var beliefs = List<Belief>()
  for j in 0..given.size {
    for i in 0..j { beliefs.push(loose(i, j, given[i][j])) }
  }

  // Any belief outside the group will do, since a single one can't contradict.
  outside =
    beliefs.find_where(belief => not columns.has(belief.first) and not columns.has(belief.second))
  beliefs[outside else panic("no belief is outside the group")].is_firm = true
  expect_untouched(repair_beliefs(given.size, beliefs), columns, given)
}

// The last two columns have the same target with columns 0 and 1 but for its sign, so they're
// unrelated to the sum of the first 14, which is where the contradiction lies.
test "a repair that's as slight as noise keeps the linked targets that have no part in it" {
  link = each(0.1, 0.123, 0.3)
  given = plain.table_of(16, (i, j) => {
    if j < 14 {
      (-1.0 - 1.1e-8) / 13.0
    } else {
      [link, -link].get(i) else if i == 14 { 0.3 } else { 0.0 }
    }
  })

  settled = repair(given)
  expect settled.repairs.size == 14 * 13 / 2
  expect_untouched(settled, [14, 15], given)
}

// Months that each follow the last, written to four places, but for one pair.
fn months(size: Size, strength: F64, odd_pair: (Int, Int), odd_target: F64) -> List<List<F64>> {
  plain.table_of(size, (i, j) => if (i, j) == odd_pair {
    odd_target
  } else {
    strength.powi(j - i).round_to(4)
  })
}

fn fan(degrees: [F64], places: Int) -> List<List<F64>> {
  plain.table_of(
    degrees.size,
    (i, j) => (degrees[i] - degrees[j]).to_radians().cos().round_to(places),
  )
}

fn expect_rounded_within(given: [List<F64>], places: Int, limit: F64) {
  (unrounded, rounded) = (repair(given).targets, repair(given, places).targets)
  plain.expect_no_contradiction(rounded)
  expect plain.largest_gap(rounded, unrounded) <= limit
}

test "strong targets that follow one another are rounded near their repair" {
  expect_rounded_within(months(60, 0.99, (2, 3), 0.22), 2, 0.045)
}

test "strong targets that are barely repaired are rounded near their repair" {
  expect_rounded_within(fan([0.0, 9.0, 13.0, 19.0, 27.0, 28.0], 6), 1, 0.2)
  expect_rounded_within(fan([0.0, 5.0, 6.0, 8.0, 12.0, 15.0, 22.0, 24.0, 28.0, 29.0], 4), 2, 0.03)
}

type FewColumns = Int where 3 <= it <= 10

test "no target is over a unit further from its repair than the furthest is by hand" (
  size: FewColumns,
  places: Places,
  seed: u32,
) {
  set_time_limit(120s)
  var rng = random.new(seed)
  strength = 1.0 - 0.05 * rng.float()
  for given in [
    plain.targets_from(size, List.filled_by(size * size, _ => rng.between(-10, 10))),
    plain.awkward_targets(size, seed),
    months(size, strength, (0, 2), 2.0 * strength * strength - 1.0 - 0.01 * rng.float()),
    fan(List.filled_by(size, _ => 30.0 * rng.float()), rng.between(6, 7)),
  ] {
    unrounded = repair(given).targets
    by_hand = plain.largest_gap(plain.rounded_by_hand(unrounded, places), unrounded)
    expect_rounded_within(given, places, by_hand + 0.1.powi(places))
  }
}

// Returns the repair with places, whose targets with no part have to be as given, and unlisted.
fn keeping_bystanders(given: [List<F64>], places: Int) -> Settled {
  (unrounded, settled) = (repair(given).targets, repair(given, places))
  plain.expect_no_contradiction(settled.targets)
  expect settled.repairs.filter(r => unrounded[r.first][r.second] == r.requested) == []
  settled
}

test "months that have no part in the contradiction aren't rounded" {
  expect keeping_bystanders(months(12, 0.95, (1, 3), 0.85), 1).targets[10][11] == 0.95
  expect keeping_bystanders(months(12, 0.95, (8, 11), 0.94), 1).targets[0][1] == 0.95
}

// There's room in each of these, as the table that comes back shows.
test "whichever pair of months contradicts the rest, those with no part are kept" {
  set_time_limit(120s)
  (strength, places) = each((0.95, 1), (0.9, 1), (0.99, 2))
  (first, gap) = (each(0..9), each(2, 3))
  odd_target = (strength.powi(gap) + each(-1.2, 1.6) * (1.0 - strength)).round_to(3)
  given = months(12, strength, (first, first + gap), odd_target)
  _ = keeping_bystanders(given, places)
}

// With 100 rows each, the events' targets with one another move in steps of 0.01, and by chance.
test "many rare events don't pull the common columns off their strong targets" {
  set_time_limit(120s)
  columns = counting(2, 10_000) + [event(10_000, 2)] + List.filled(17, event(10_000, 100))
  targets = plain.table_of(20, (i, j) => match (i, j) {
    (_, 1) => 0.945
    (_, 2) => 0.812
    (0 | 1, _) => 0.171
    (2, _) => 0.101
    else => 0.667
  })

  result = joined(columns, targets)
  for i in 0..3 {
    for j in 0..20 { expect miss(result, i, j) <= 0.01 }
  }
}

test "two pairs of columns with beliefs of 0 between them get exactly 0 for their blanks" {
  settled =
    repair_beliefs(4, [loose(0, 1, 0.6), loose(2, 3, -0.5), loose(1, 2, 0.0), loose(0, 3, 0.0)])
  expect settled.repairs.is_empty()
  expect bits_of(settled.targets) == bits_of(plain.zeros_except(4, [(0, 1, 0.6), (2, 3, -0.5)]))
}

test "a firm 0 inside a group still counts, and a belief outside its ring is left alone" {
  Settled { targets, repairs } =
    repair_beliefs(4, [firm(0, 2, 0.0), loose(0, 1, 0.9), loose(1, 2, 0.9), loose(2, 3, 0.5)])
  expect repairs.map(change => (change.first, change.second)) == [(0, 1), (1, 2)]
  expect repairs.all(change => change.repaired.is_near(0.707, 0.001))
  expect targets[0][2] == 0.0 and targets[2][3] == 0.5
  expect targets[0][3].is_near(0.0, 0.001) and targets[1][3].is_near(0.354, 0.001)
}

test "two groups of beliefs that each contradict are repaired apart, and listed together" {
  opposed = [(0, 4), (2, 4), (1, 3), (1, 5), (3, 5)].map(((i, j)) => loose(i, j, -0.9))
  Settled { targets, repairs } = repair_beliefs(6, [firm(0, 2, -0.9)] + opposed)
  expect repairs.map(change => (change.first, change.second, change.repaired.round_to(3)))
    == [(0, 4, -0.224), (1, 3, -0.5), (1, 5, -0.5), (2, 4, -0.224), (3, 5, -0.5)]
  expect targets[each(0, 2, 4)][each(1, 3, 5)].bits() == 0.0.bits()
}

test "a refusal of beliefs about nearly every pair of 70 columns names just the three at fault" {
  set_time_limit(120s)
  at_fault = [10, 20, 30]
  var beliefs = List<Belief>()
  for j in 0..70 {
    for i in 0..min(j, 68) {
      target = if at_fault.has(i) and at_fault.has(j) { -0.6 } else { 0.1 }
      beliefs.push(Belief { first: i, second: j, target, is_firm: (i, j) == (10, 20) })
    }
  }

  expect believed(counting(70, 10), beliefs) fails :contradictory([10, 20, 30])
}

// A price, and events that come one time in five and one in ten.
fn price_and_events(row_count: Size) -> List<List<Int>> {
  counting(1, row_count) + [event(row_count, 5), event(row_count, 10)]
}

// These are near the most that the ties of those columns allow.
const strong_targets: List<(Int, Int, F64)> = [(0, 1, 0.69), (0, 2, -0.51), (1, 2, -0.16)]

test "strong beliefs about yes-or-no columns are met, with the rows of their table" {
  (columns, seed) = (price_and_events(1000), each(1..=3))
  result = believed(columns, [firm(0, 1, 0.69), loose(0, 2, -0.51), loose(1, 2, -0.16)], seed)
  expect result.repairs.is_empty() and result.shortfalls.is_empty()
  expect result.rows == joined(columns, plain.zeros_except(3, strong_targets), seed).rows
}

test "a constant column doesn't disturb strong targets for yes-or-no columns" {
  (columns, seed) = (price_and_events(1000) + [List.filled(1000, 7)], each(1..=3))
  result = joined(columns, plain.zeros_except(4, strong_targets), seed)
  for (i, j, _) in strong_targets { expect miss(result, i, j) <= 0.01 }
  expect result.achieved[3].all(correlation => correlation is none)
  expect joined(columns, plain.zeros_except(4, strong_targets + [(0, 3, 0.3)]), seed).rows
    == result.rows
}

test "tied values are placed at random even under strong targets" {
  columns = price_and_events(10_000)
  var rng = random.new(each(1..=3))
  plan = arrange(
    columns.map(column => Ranking.of(column)),
    plain.zeros_except(3, strong_targets),
    edit rng,
  )
  expect largest_miss(plan) <= 0.01
  for tied in [1, 2] {
    for _, rows in plan.rows.group_by(at => columns[tied][at[tied]]) {
      (prices, positions) = (rows.map(at => columns[0][at[0]]), rows.map(at => at[tied]))
      drift = correlations([Ranking.of(prices).ranks, Ranking.of(positions).ranks])[0][1]
      expect drift is some(correlation) and correlation.abs() <= 0.15
    }
  }
}

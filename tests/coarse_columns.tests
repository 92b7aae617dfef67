// Rare events and other columns with many ties meet the targets that they can, and never cost the
// fine columns theirs.
import correlate { Ranking }
import random
import ../src/plain
import ../src/ranks { correlations }
import ./helpers { counting, drawn_column, event, joined, largest_miss, miss, mixed_targets }

type ManyColumns = Int where 3 <= it <= 20

// Joins an event, a price and a demand, with the event as column `event_at`. The targets and the
// result are for event and price, event and demand, and price and demand.
fn with_event(columns: [List<Int>], wanted: [F64], event_at: Int, seed: Int) -> List<F64> {
  var order: List<Int> = [1, 2]
  order.insert(event_at, 0)
  targets = plain.table_of(3, (i, j) => wanted[order[i] + order[j] - 1])
  result = joined(order.map(at => columns[at]), targets, seed)
  expect result.targets == targets and result.repairs.is_empty()

  var achieved = List.filled(3, 0.0)
  for (i, j) in [(0, 1), (0, 2), (1, 2)] {
    achieved[order[i] + order[j] - 1] = result.achieved[i][j] else panic("a constant column")
  }

  achieved
}

// Holds two columns from `counting` as they were returned, gives them normal scores, and tries an
// event on the rows that lie furthest in each of 72 directions. Returns its least distance from
// `wanted`.
fn least_event_miss(prices: [Int], demands: [Int], yes_count: Int, wanted: [F64]) -> F64 {
  var rng = random.new(1)
  draws = List.filled_by(10 * prices.size, _ => rng.normal()).sorted()
  normal = List.filled_by(prices.size, value => draws[10 * value + 5])
  (price_ranks, demand_ranks) = (Ranking.of(prices).ranks, Ranking.of(demands).ranks)

  var least = F64.infinity()
  for degrees in 2..360 by 5 {  // On a diagonal, two equal columns would cancel out.
    (cos, sin) = (F64(degrees).to_radians().cos(), F64(degrees).to_radians().sin())
    along = List.filled_by(prices.size, at => cos * normal[prices[at]] + sin * normal[demands[at]])
    cut = along.sorted()[along.size - yes_count]
    table =
      correlations([Ranking.of(along.map(score => score >= cut)).ranks, price_ranks, demand_ranks])
    if table[0][1] is some(with_price) and table[0][2] is some(with_demand) {
      least = min(least, (with_price - wanted[0]).hypot(with_demand - wanted[1]))
    }
  }

  least
}

test "columns with many ties meet their targets too" {
  variety = each(2, 5)
  columns = counting(3, 2000).map(column => column.map(value => value % variety))
  expect largest_miss(joined(columns, mixed_targets, each(0..5))) < 0.01
}

// With passes that overshot, some of these seeds missed by 0.3.
test "columns with a rare value meet their targets" {
  columns = counting(3, 1000).map(column => column.map(value => Int(value % 20 == 0)))
  expect largest_miss(joined(columns, plain.all_pairs(3, 0.5), each(0..50))) < 0.02
}

// The most that these two columns can have is 0.0547.
test "a value that comes once in a thousand rows meets a target that's within its reach" {
  rare = List.filled_by(30_000, row => Int(row % 1000 == 0))
  prices = List.filled_by(30_000, row => row)
  expect largest_miss(joined([rare, prices], plain.all_pairs(2, 0.05), each(0..3))) < 0.002
}

test "a rare event meets its targets if there's room for them" {
  wanted = [0.3, -0.2, -0.6]
  achieved = with_event([event(10_000, 20)] + counting(2, 10_000), wanted, each(0..3), 1)
  for at in 0..3 { expect achieved[at].is_near(wanted[at], 0.005) }
}

// With 100 rows each, the events' targets with one another move in steps of 0.01, and by chance.
test "many rare events don't pull the common columns off their strong targets" {
  set_time_limit(120s)
  columns = counting(2, 10_000) + [event(10_000, 2)] + List.filled(17, event(10_000, 100))
  targets = plain.table_of(20, (i, j) => match (i, j) {
    (_, 1) => 0.945
    (_, 2) => 0.812
    (0 | 1, _) => 0.171
    (2, _) => 0.101
    else => 0.667
  })

  result = joined(columns, targets)
  for i in 0..3 {
    for j in 0..20 { expect miss(result, i, j) <= 0.01 }
  }
}

test "a target that ties put out of reach gets the closest that there is" {
  rare = List.filled_by(200, row => Int(row >= 190))
  prices = List.filled_by(200, row => row)
  result = joined([rare, prices], plain.all_pairs(2, 0.9))
  expect plain.agree(result.achieved[0][1], plain.spearman(rare, prices))
}

test "a rare event that can't reach one target still meets its other one" {
  achieved = with_event([event(10_000, 20)] + counting(2, 10_000), [0.6, -0.2, -0.6], each(0..3), 1)
  expect achieved[0] >= 0.36
  expect achieved[1].is_near(-0.2, 0.005) and achieved[2].is_near(-0.6, 0.005)
}

// The search leans toward meeting the smaller target, as it has to when only the other is out of
// reach, so it isn't quite the least distance. The worst of 10,000 tables was 0.04 further.
test "an event comes nearly as close to its targets as price and demand leave room for" (
  tenths: [plain.Tenths; 3],
  seed: u32,
) {
  columns = [event(1000, 20)] + counting(2, 1000)
  result = joined(columns, plain.targets_from(3, tenths), seed, :repair)
  (prices, demands) = (result.rows.map(row => row[1]), result.rows.map(row => row[2]))
  least = least_event_miss(prices, demands, 50, result.targets[0][1..])
  expect miss(result, 0, 1).hypot(miss(result, 0, 2)) <= least + 0.05
}

test "a rare event that falls short doesn't pull price and demand off their target" {
  columns = [event(10_000, 20)] + counting(2, 10_000)
  achieved = with_event(columns, [0.5, 0.5, -0.5], each(0..3), each(0..2))
  expect achieved[2].is_near(-0.5, 0.005)
  expect achieved[0] >= 0.18 and achieved[1] >= 0.18
}

test "columns whose values each fill at most a tenth of the rows come before an event too" {
  prices = List.filled_by(10_000, row => row % 10)
  demands = List.filled_by(10_000, row => row % 100)
  achieved = with_event([event(10_000, 10), prices, demands], [0.4, 0.4, -0.6], each(0..3), 1)
  expect achieved[2].is_near(-0.6, 0.005)
  expect achieved[0] >= 0.2 and achieved[1] >= 0.2
}

test "fine columns meet their targets as closely as they would alone" (
  column_count: ManyColumns,
  seed: u32,
) {
  var rng = random.new(seed)
  row_count = [column_count + 1, 100, 1000][rng.below(3)]
  columns = List.filled_by(column_count, _ => drawn_column(row_count, edit rng))
  strength = 0.1 + 0.9 * rng.float()
  drawn = columns.map(_ => columns.map(_ => strength * (2.0 * rng.float() - 1.0)))
  together = joined(columns, plain.table_of(column_count, (i, j) => drawn[i][j]), seed, :repair)

  fine = List.filled_by(column_count, i => i).filter(i => not plain.is_coarse(columns[i]))
  targets = plain.table_of(fine.size, (a, b) => together.targets[fine[a]][fine[b]])
  alone = joined(fine.map(i => columns[i]), targets, seed)
  for a, i in fine {
    for b, j in fine { expect miss(together, i, j) <= miss(alone, a, b) + 0.01 }
  }
}

import random { Rng }
import ./plain

pub fn loose(first: Int, second: Int, target: F64) -> Belief { Belief { first, second, target } }

pub fn firm(first: Int, second: Int, target: F64) -> Belief {
  Belief { first, second, target, is_firm: true }
}

// Gives each of these targets as a belief, in any order. About one in `firm_rarity` is firm.
pub fn drawn_from(targets: Partial, firm_rarity: Int, edit rng: Rng) -> List<Belief> {
  var beliefs = List<Belief>()
  for j, row in targets {
    for i in 0..j {
      target = row[i] else continue
      beliefs.push(Belief { first: i, second: j, target, is_firm: rng.below(firm_rarity) == 0 })
    }
  }

  reordered(beliefs, edit rng)
}

pub fn reordered(beliefs: [Belief], edit rng: Rng) -> List<Belief> {
  var turned = beliefs.map(belief => {
    if rng.below(2) == 0 {
      belief
    } else {
      Belief { ..belief, first: belief.second, second: belief.first }
    }
  })

  rng.shuffle(edit turned)
  turned
}

fn listed(settled: Settled) -> List<(Int, Int, F64, F64)> {
  settled.repairs.map(r => (r.first, r.second, r.requested, r.repaired.round_to(4)))
}

fn outcome(
  size: Size,
  beliefs: [Belief],
  on_contradiction: OnContradiction,
) -> (Settled?, Refusal?) {
  (some(settle(size, beliefs, on_contradiction) catch e { return (none, some(e)) }), none)
}

test "months that each follow the last multiply, and a column that's never named gets 0" {
  settled = settle(13, List.filled_by(11, i => loose(i, i + 1, 0.8)), each(:refuse, :repair))
  expected = plain.table_of(13, (i, j) => if j == 12 { 0.0 } else { 0.8.powi(j - i) })
  expect plain.distance(settled.targets, expected) < 1e-14 and settled.repairs.is_empty()
  expect settled.targets[0][11].round_to(4) == 0.0859
}

test "with no beliefs, every pair gets 0" {
  size = each(0, 1, 13)
  expect settle(size, [], :refuse) == Settled { targets: plain.all_pairs(size, 0.0), repairs: [] }
}

test "a ring's blanks aren't repairs" {
  settled =
    settle(4, [loose(0, 1, 0.5), loose(1, 2, 0.5), loose(2, 3, 0.5), loose(0, 3, 0.5)], :repair)
  expect settled.targets[0][2].round_to(4) == 0.366 and settled.targets[1][3].round_to(4) == 0.366
  expect settled.repairs.is_empty()
}

test "a ring that can't close is refused or repaired, and a belief outside it is left alone" {
  beliefs = [
    loose(0, 1, 0.9),
    loose(1, 2, 0.9),
    loose(2, 3, 0.9),
    loose(0, 3, -0.9),
    loose(0, 4, 0.2),
  ]
  expect settle(5, beliefs, :refuse) fails :contradictory([0, 1, 2, 3])

  settled = settle(5, beliefs, :repair)
  expect listed(settled)
    == [(0, 1, 0.9, 0.7071), (0, 3, -0.9, -0.7071), (1, 2, 0.9, 0.7071), (2, 3, 0.9, 0.7071)]
  expect settled.targets[0][4] == 0.2
  expect [(0, 2), (1, 3), (2, 4), (1, 4), (3, 4)].map(((i, j)) => settled.targets[i][j].round_to(4))
    == [0.0, 0.0, 0.0, 0.1414, -0.1414]
}

fn opposed(firm_count: Int) -> Settled {
  pairs = [(0, 1), (0, 2), (1, 2)]
  beliefs = List.filled_by(3, at => {
    Belief { first: pairs[at].0, second: pairs[at].1, target: -0.9, is_firm: at < firm_count }
  })

  settle(3, beliefs, :repair)
}

test "a repair falls on the beliefs that aren't firm" {
  expect listed(opposed(0)) == [(0, 1, -0.9, -0.5), (0, 2, -0.9, -0.5), (1, 2, -0.9, -0.5)]
  expect listed(opposed(1)) == [(0, 2, -0.9, -0.2236), (1, 2, -0.9, -0.2236)]
  expect listed(opposed(2)) == [(1, 2, -0.9, 0.62)]
  expect opposed(3) fails :contradictory([0, 1, 2])
}

test "a firm 1 is accepted, and makes its columns alike" {
  beliefs = [firm(0, 1, 1.0), loose(0, 2, 0.6)]
  expect settle(3, beliefs, :refuse).targets[1][2] == 0.6

  more = beliefs[..] + [loose(1, 2, 0.2)]
  expect settle(3, more, :refuse) fails :contradictory([0, 1, 2])
  expect listed(settle(3, more, :repair)) == [(0, 2, 0.6, 0.4), (1, 2, 0.2, 0.4)]
}

test "firm beliefs that contradict are named before any others" {
  ring = [firm(1, 2, 0.9), firm(2, 3, 0.9), firm(3, 4, 0.9), firm(1, 4, -0.9)]
  others = [loose(0, 1, 0.9), loose(0, 2, -0.9), loose(1, 3, 0.8)]
  expect settle(5, others[..] + ring, each(:refuse, :repair)) fails :contradictory([1, 2, 3, 4])
}

test "a belief that can't be used is refused, and the refusal says which and why" {
  cases: List<(Belief, Flaw)> = [
    (loose(0, 3, 0.5), :no_such_column),
    (loose(-1, 2, 0.5), :no_such_column),
    (loose(Int.min_value(), Int.max_value(), 0.5), :no_such_column),
    (loose(2, 2, 1.0), :same_column),
    (loose(1, 0, 0.5), :repeated_pair),
    (firm(0, 1, 0.5), :repeated_pair),
    (loose(0, 2, 1.01), :out_of_range),
    (loose(0, 2, -1.01), :out_of_range),
    (loose(0, 2, F64.nan()), :out_of_range),
  ]

  for (belief, flaw) in cases {
    expect outcome(3, [loose(0, 1, 0.5), belief], :repair).1 == :invalid_belief(1, flaw)
  }
}

test "beliefs that name every pair, with none firm, are treated as that table is" (
  size: plain.Width,
  entries: List<plain.Tenths>,
  on_contradiction: OnContradiction,
  seed: u32,
) {
  var rng = random.new(seed)
  for table in [plain.targets_from(size, entries), plain.awkward_targets(size, seed)] {
    drawn = drawn_from(partial.table_of(size, (i, j) => table[i][j]), 1, edit rng)
    (settled, refusal) =
      outcome(size, drawn.map(b => Belief { ..b, is_firm: false }), on_contradiction)
    expected = settling.settle(table, on_contradiction) catch e {
      expect refusal == e
      continue
    }

    expect settled == expected
  }
}

test "any beliefs are either settled or refused for a reason, whatever their order" (
  size: plain.Width,
  entries: List<plain.Tenths>,
  on_contradiction: OnContradiction,
  seed: u32,
) {
  var rng = random.new(seed)
  for table in [plain.targets_from(size, entries), plain.awkward_targets(size, seed)] {
    beliefs = drawn_from(plain.with_blanks(table, edit rng), 3, edit rng)
    (settled, refusal) = outcome(size, beliefs, on_contradiction)
    expect outcome(size, reordered(beliefs, edit rng), on_contradiction) == (settled, refusal)
    if settled is some(result) {
      expect_faithful(beliefs, result)
    } else {
      :contradictory(columns) =
        (refusal else panic("no outcome")) else panic("a valid belief was refused")
      only_firm = beliefs.filter(belief => belief.is_firm)
      is_firm_at_fault = outcome(size, only_firm, :repair).0 is none
      expect is_firm_at_fault or on_contradiction is :refuse
      expect_conflict(size, if is_firm_at_fault { only_firm } else { beliefs }, columns)
    }
  }
}

fn expect_faithful(beliefs: [Belief], settled: Settled) {
  plain.expect_no_contradiction(settled.targets)
  changed = beliefs.filter(b => settled.targets[b.first][b.second] != b.target)
  expect not changed.any(belief => belief.is_firm)
  expect settled.repairs.map(r => (r.first, r.second, r.requested))
    == changed.map(b => (min(b.first, b.second), max(b.first, b.second), b.target)).sorted()
}

fn expect_conflict(size: Size, beliefs: [Belief], columns: [Int]) {
  among = beliefs.filter(belief => columns.has(belief.first) and columns.has(belief.second))
  expect settle(size, among, :refuse) fails :contradictory(_)
  for spared in columns {
    expect settle(
      size,
      among.filter(b => b.first != spared and b.second != spared),
      :refuse,
    ) succeeds
  }
}

test "repaired beliefs agree, and give the same blanks again" (size: plain.Width, seed: u32) {
  var rng = random.new(seed)
  table = plain.targets_from(size, List.filled_by(21, _ => rng.between(-10, 10)))
  beliefs = drawn_from(plain.with_blanks(table, edit rng), 5, edit rng)
  if not partial.has_blank(targets_of(size, beliefs)) { return }
  repaired = (outcome(size, beliefs, :repair).0 else return).targets
  again =
    beliefs.map(belief => firm(belief.first, belief.second, repaired[belief.first][belief.second]))
  expect settle(size, again, :refuse) == Settled { targets: repaired, repairs: [] }
}

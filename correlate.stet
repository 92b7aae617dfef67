// Rearranges independently drawn columns so that they rise and fall together as requested.

pub module

import ./src/ranks
import ./src/refusal
import ./src/targets as settling

pub type Ranking = ranks.Ranking
pub type Unordered = ranks.Unordered
pub type Refusal = refusal.Refusal
pub type OnContradiction = settling.OnContradiction
pub type Repair = settling.Repair
pub type Settled = settling.Settled

// Returns the nearest targets that don't contradict one another, and lists each one that changed.
// Targets that already agree come back as they are.
pub fn repair(targets: [List<F64>]) -> Settled fails Refusal { settling.settle(targets, :repair) }

// Rearranges independently drawn columns so that they rise and fall together as requested.

pub module

import ./src/ranks
import ./src/refusal

pub type Ranking = ranks.Ranking
pub type Unordered = ranks.Unordered
pub type Refusal = refusal.Refusal

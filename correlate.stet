// Rearranges independently drawn columns so that they rise and fall together as requested.

pub module

import ./src/ranks

pub type Ranking = ranks.Ranking
pub type Unordered = ranks.Unordered

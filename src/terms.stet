// The terms of the cost that barrier.stet lowers, with one for each target that isn't blank. Its
// heading explains the weights, the slack and the give.
import ./precise { Precise }

// A target on or above the diagonal. One that's on it has half of the inverse's entry as its
// weight. A loose one may be moved by a repair.
pub data Term { first: Int, second: Int, target: F64, is_loose: Bool }

pub fn Term.on_diagonal(self) -> F64 {
  if @first == @second { 1.0 } else { 0.0 }
}

// How far the term's entry should be above its target.
pub fn Term.excess(self, weight: Precise, slack: F64, give: F64) -> Precise {
  if @is_loose { weight.scaled(give) } else { Precise.of(@on_diagonal() * slack) }
}

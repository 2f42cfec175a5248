// The range of penalties to try.

// Penalties are exact, so that three steps of 0.1 end at 0.3 and not just past it.
pub type Penalty = Decimal(6)
pub type Step = Penalty where it > 0, "has to be over 0"

pub data Range { first: Penalty, last: Penalty, step: Step } where first <= last

// Returns the penalty that follows this one, or none at the end of the range.
pub fn Range.after(self, penalty: Penalty) -> Penalty? {
  claim match result {
    some(next) => next.units == penalty.units + @step.units and next <= @last
    none => penalty.units + @step.units > @last.units
  }

  next = try penalty.checked_add(@step)
  if next <= @last { next } else { none }
}

// Returns the shortest form, such as 0.5 or 10.
pub fn penalty_text(penalty: Penalty) -> Text { penalty.text().without_trailing_zeros() }

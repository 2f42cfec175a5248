// The range of penalties to try.

// Penalties are exact, so that three steps of 0.1 end at 0.3 and not just past it.
pub type Penalty = Decimal(6)
pub type Step = Penalty where it > 0, "has to be over 0"

pub data Range { first: Penalty, last: Penalty, step: Step } where first <= last

// Whether this is one of the penalties to try: the first, or a whole number of steps after it.
pub spec fn Range.has(self, penalty: Penalty) -> Bool {
  @first <= penalty <= @last and (penalty.units - @first.units) % @step.units == 0
}

// Returns the penalty that follows this one, or none at the end of the range.
pub fn Range.after(self, penalty: Penalty) -> Penalty? {
  claim match result {
    some(next) => next.units == penalty.units + @step.units and next <= @last
    none => penalty.units + @step.units > @last.units
  }

  // Stepping stays in the range, and skips nothing.
  claim if @has(penalty) {
    every other: Penalty {
      (@has(other) and other > penalty) == (result is some(next) and @has(other) and other >= next)
    }
  }

  claim if @has(penalty) and result is some(next) { @has(next) }

  next = try penalty.checked_add(@step)
  if next <= @last { next } else { none }
}

// Returns the shortest form, such as 0.5 or 10.
pub fn penalty_text(penalty: Penalty) -> Text { penalty.text().without_trailing_zeros() }

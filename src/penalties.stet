// Penalties, and the sets of them that are tried together.

// Penalties are exact, so that three steps of 0.1 end at 0.3 and not just past it.
pub type Penalty = Decimal(6)
pub type Step = Penalty where it > 0, "has to be over 0"

pub data Range { first: Penalty, last: Penalty, step: Step } where first <= last

// Whether this is one of the penalties to try: the first, or a whole number of steps after it.
pub spec fn Range.has(self, penalty: Penalty) -> Bool {
  @first <= penalty <= @last and (penalty.units - @first.units) % @step.units == 0
}

// Returns the penalty that follows this one, or none at the end of the range.
pub fn Range.after(self, penalty: Penalty) -> Penalty? {
  claim match result {
    some(next) => next.units == penalty.units + @step.units and next <= @last
    none => penalty.units + @step.units > @last.units
  }

  // Stepping stays in the range, and skips nothing.
  claim if @has(penalty) {
    every other: Penalty {
      (@has(other) and other > penalty) == (result is some(next) and @has(other) and other >= next)
    }
  }

  claim if @has(penalty) and result is some(next) { @has(next) }

  next = try penalty.checked_add(@step)
  if next <= @last { next } else { none }
}

// The penalties that are run together. A range isn't written out, since it may have billions.
pub type Batch = range(Range) | listed(List<Penalty>)

pub spec fn Batch.has(self, penalty: Penalty) -> Bool {
  match self {
    :range(range) => range.has(penalty)
    :listed(penalties) => penalties.has(penalty)
  }
}

// Returns the smallest penalty, or none if the batch is empty.
pub fn Batch.first(self) -> Penalty? {
  claim if result is some(first) { @has(first) }
  claim every other: Penalty {
    if @has(other) { result is some(first) and first <= other }
  }

  match self {
    :range(range) => range.first
    :listed(penalties) => penalties.min()
  }
}

// Returns the next larger penalty, or none after the largest.
pub fn Batch.after(self, penalty: Penalty) -> Penalty? {
  claim if @has(penalty) and result is some(next) { @has(next) and next > penalty }
  claim if @has(penalty) {
    every other: Penalty {
      if @has(other) and other > penalty { result is some(next) and next <= other }
    }
  }

  match self {
    :range(range) => range.after(penalty)
    :listed(penalties) => penalties.filter(other => other > penalty).min()
  }
}

// Returns the shortest form, such as 0.5 or 10.
pub fn penalty_text(penalty: Penalty) -> Text { penalty.text().without_trailing_zeros() }

// Runs the library on a Case. A test that allows a refusal allows only the kind that it expects.
import ./random_cases { Case }
import ./recalculation { Recalculation }
import ./refusal { Refusal }

pub fn recalculated(given: Case) -> Recalculation {
  recalculation.recalculate(given.plan, given.record, given.as_of)
}

// Returns none if the original lump sum is refused, which is the only refusal that a random case
// can get. With an old service, that may be at any stage.
pub fn tried(given: Case) -> Recalculation? {
  recalculated(given) catch e {
    expect e is Refusal(:lump_sum_exceeds_pension(_))
      or given.record.old_service is not none
        and e is Refusal(:old_service(_, :refused(:lump_sum_exceeds_pension(_))))
    none
  }
}

// Returns none if a payment is refused as doubtful.
pub fn unless_doubtful(given: Case) -> Recalculation? {
  recalculated(given) catch e {
    expect e
      is Refusal(:payment_before_start(_) | :payment_repeated(_) | :payment_before_pay_day(_, _))
    none
  }
}

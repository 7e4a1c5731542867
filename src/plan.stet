// The plan's tables.
import json { Json }
import time { Date }

pub data Plan is Json { slices: Slices }

// The terms on which pension is earned from one day until the next slice begins. A slice has no end
// date of its own, so a plan can't leave a gap between two slices or make them overlap.
pub data Slice is Json {
  from: Date,
  // With 60, each full-time year earns a sixtieth of final pay.
  accrual: Accrual,
}

pub type Slices = List<Slice>
  where not it.is_empty()
      and every i in 1..it.size { it[i - 1].from.day_number() < it[i].from.day_number() },
    "needs at least one slice, and each must begin after the one before"

pub type Accrual = Decimal(2) where it >= 1

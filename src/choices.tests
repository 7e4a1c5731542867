import ./plan { CashFactor, MayReopen, Slice }
import ./record { Changes, Choices }
import ./samples { plain_record, plain_slice, plan_of }

// The whole pension buys 120,000, or 108,000 with the full survivor's option.
fn settled_for(record: Record, may_reopen: MayReopen) -> Settled {
  slice = Slice { ..plain_slice("2000-01-01"), cash_factors: [CashFactor { age: 60, factor: 10 }] }
  plan = Plan { ..plan_of([slice]), may_reopen, max_given_up_percent: 25 }
  settle(plan, record, earning.earnings(plan, record))
}

fn settled(may_reopen: MayReopen, requested_changes: Changes) -> Settled {
  settled_for(Record { ..plain_record(), requested_changes }, may_reopen)
}

const both_changes = Changes { lump_sum: :cash(500), survivor: "full" }
const both_open = MayReopen { lump_sum: true, survivor: true }

test "choices stand if no change is asked for" {
  same = Changes { lump_sum: :no_cash, survivor: "half" }
  found = settled(each(both_open, MayReopen {}), each(Changes {}, same))
  expect found is Settled { lump_sum: :no_cash, lump_sum_outcome: :unchanged, .. }
  expect (found.survivor.name, found.survivor_outcome) == ("half", :unchanged)
}

test "reopening the lump sum doesn't reopen the survivor's option" {
  found = settled(MayReopen { lump_sum: true }, both_changes)
  expect found is Settled { lump_sum: :cash(500), lump_sum_outcome: :reopened, .. }
  expect (found.survivor.name, found.survivor_outcome) == ("half", :change_denied)
}

test "reopening the survivor's option doesn't reopen the lump sum" {
  found = settled(MayReopen { survivor: true }, both_changes)
  expect found is Settled { lump_sum: :no_cash, lump_sum_outcome: :change_denied, .. }
  expect (found.survivor.name, found.survivor_outcome) == ("full", :reopened)
}

expect settled(both_open, Changes { survivor: "all" }) fails Refusal.no_survivor_option("all")

test "asking for no cash isn't a change for someone whose cash was zero" {
  record = Record {
    ..plain_record(),
    original_choices: Choices { lump_sum: :cash(0), survivor: "half" },
    requested_changes: Changes { lump_sum: :no_cash },
  }

  expect settled_for(record, each(both_open, MayReopen {}))
    is Settled { lump_sum: :no_cash, lump_sum_outcome: :unchanged, .. }
}

test "a plan that doesn't reopen the lump sum says nothing of its limit" {
  expect settled(MayReopen {}, Changes { lump_sum: each(LumpSum.percent(30), :cash(500_000)) })
    is Settled { lump_sum: :no_cash, lump_sum_outcome: :change_denied, lump_sum_most: none, .. }
}

test "asking again for an original lump sum that's above the limit isn't a change" {
  record = Record {
    ..plain_record(),
    original_choices: Choices { lump_sum: :percent(30), survivor: "half" },
    requested_changes: Changes { lump_sum: :percent(30) },
  }

  expect settled_for(record, both_open)
    is Settled { lump_sum: :percent(30), lump_sum_outcome: :unchanged, lump_sum_most: none, .. }
}

test "a new survivor option is granted while the lump sum is denied, and lowers the most" {
  found = settled(both_open, Changes { lump_sum: :cash(30_000), survivor: "full" })
  expect (found.lump_sum_outcome, found.lump_sum_most) == (:above_limit, :cash(27_000))
  expect (found.survivor.name, found.survivor_outcome) == ("full", :reopened)
}

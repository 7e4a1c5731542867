import ./plan { MayReopen }
import ./record { Changes, Choices }
import ./samples { plain_record, plain_slice, plan_of }

fn settled(may_reopen: MayReopen, requested_changes: Changes) -> Settled {
  plan = Plan { ..plan_of([plain_slice("2000-01-01")]), may_reopen }
  settle(plan, Record { ..plain_record(), requested_changes })
}

const both_changes = Changes { lump_sum: :cash(500), survivor: "full" }
const both_open = MayReopen { lump_sum: true, survivor: true }

test "choices stand if no change is asked for" {
  same = Changes { lump_sum: :no_cash, survivor: "half" }
  found = settled(each(both_open, MayReopen {}), each(Changes {}, same))
  expect found is Settled { lump_sum: :no_cash, lump_sum_outcome: :unchanged, .. }
  expect (found.survivor.name, found.survivor_outcome) == ("half", :unchanged)
}

test "reopening the lump sum doesn't reopen the survivor's option" {
  found = settled(MayReopen { lump_sum: true }, both_changes)
  expect found is Settled { lump_sum: :cash(500), lump_sum_outcome: :reopened, .. }
  expect (found.survivor.name, found.survivor_outcome) == ("half", :change_denied)
}

test "reopening the survivor's option doesn't reopen the lump sum" {
  found = settled(MayReopen { survivor: true }, both_changes)
  expect found is Settled { lump_sum: :no_cash, lump_sum_outcome: :change_denied, .. }
  expect (found.survivor.name, found.survivor_outcome) == ("full", :reopened)
}

expect settled(both_open, Changes { survivor: "all" }) fails Refusal.no_survivor_option("all")

test "asking for no cash isn't a change for someone whose cash was zero" {
  plan = Plan { ..plan_of([plain_slice("2000-01-01")]), may_reopen: each(both_open, MayReopen {}) }
  record = Record {
    ..plain_record(),
    original_choices: Choices { lump_sum: :cash(0), survivor: "half" },
    requested_changes: Changes { lump_sum: :no_cash },
  }

  expect settle(plan, record) is Settled { lump_sum: :no_cash, lump_sum_outcome: :unchanged, .. }
}

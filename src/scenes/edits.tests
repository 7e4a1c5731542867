// The changes to the example that the scenes share.
import json
import ../../put_right { Hours, Money, PaymentKind, Spell }
import ../samples { spell }

// A piece of text that's in just one of the example's files, and its replacement.
pub type Edit = (Text, Text)

pub const reopening_both: Edit = (`"lump_sum": true`, `"lump_sum": true, "survivor": true`)

// The change to the example's record that also asks for this lump sum.
pub fn asking_for(lump_sum: Str) -> Edit {
  (`"survivor": "enhanced"`, `"survivor": "enhanced", "lump_sum": ` + lump_sum)
}

pub const with_original_cash: Edit = (`{"percent": 20}`, `{"cash": 34794.49}`)

// The example's spells, with other hours for the part-time one.
pub fn example_spells(part_time: Hours) -> List<Spell> {
  [
    spell("1988-09-05", "1995-08-31", 37.5),
    spell("1995-09-01", "2006-08-31", part_time),
    spell("2006-09-01", "2022-06-30", 37.5),
  ]
}

// The change to the example's record that puts these spells in place of its part-time one.
pub fn part_time_as(spells: [Spell]) -> Edit {
  (
    `{"from": "1995-09-01", "to": "2006-08-31", "hours": 22.5}`,
    spells.map(each => json.encode(each)).join(","),
  )
}

// The change to the example's record that gives it this old service.
pub fn first_recorded(spells: [Spell]) -> Edit {
  (`"original_choices"`, `"old_service": ` + json.encode(spells) + `, "original_choices"`)
}

pub const at_fifteen_hours = first_recorded(example_spells(15))

// The change to the example's record that adds this payment. A monthly one is left unmarked.
pub fn paying(on: Str, amount: Money, kind: PaymentKind = :pension) -> Edit {
  mark = if kind is :pension { "" } else { ", \"kind\": \"{kind}\"" }
  (`"payments": [`, "\"payments\": [\{\"on\": \"{on}\", \"amount\": {amount}{mark}},")
}

pub const paying_arrears_twice = [
  paying("2026-06-15", 3000, :arrears),
  paying("2026-10-15", 2000, :arrears),
]

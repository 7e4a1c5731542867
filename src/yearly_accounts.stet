// Adds up what was due and what was paid in each calendar year.
import json { Json }
import time { Year }
import ./money { Amount, Entry }

pub data YearAccount is Json { year: Year, due: Amount = 0, paid: Amount = 0 }

// Whether each year that has any entry has one account, oldest first, with that year's totals.
pub spec fn are_yearly_totals(years: [YearAccount], due: [Entry], paid: [Entry]) -> Bool {
  (every at in 1..years.size { years[at - 1].year < years[at].year })
    and (every account in years { has_totals(account, due, paid) })
    and (every entry in due { years.any(account => account.year == entry.on.year) })
    and every entry in paid { years.any(account => account.year == entry.on.year) }
}

spec fn has_totals(account: YearAccount, due: [Entry], paid: [Entry]) -> Bool {
  account.due.units == total_in(account.year, due)
    and account.paid.units == total_in(account.year, paid)
}

spec fn total_in(year: Int, entries: [Entry]) -> Int {
  entries.sum(entry => if entry.on.year == year { entry.amount.units } else { 0 })
}

pub fn by_year(due: [Entry], paid: [Entry]) -> List<YearAccount> {
  claim if succeeds { are_yearly_totals(result, due, paid) }
  claim if succeeds {
    result.sum(account => account.paid.units) == paid.sum(entry => entry.amount.units)
  }

  var years = Map<Year, YearAccount>()
  for at, entry in due {
    invariant every year, account in years {
      account.year == year and has_totals(account, due[..at], [])
    }

    invariant every done in due[..at] { years.has(done.on.year) }
    invariant every year: Year { years.has(year) or total_in(year, due[..at]) == 0 }

    edit account = years.get_or_insert(entry.on.year, YearAccount { year: entry.on.year })
    account.due = money.add(account.due, entry.amount)
  }

  for at, entry in paid {
    invariant every year, account in years {
      account.year == year and has_totals(account, due, paid[..at])
    }

    invariant every done in due { years.has(done.on.year) }
    invariant every done in paid[..at] { years.has(done.on.year) }
    invariant every year: Year {
      years.has(year) or total_in(year, due) == 0 and total_in(year, paid[..at]) == 0
    }

    edit account = years.get_or_insert(entry.on.year, YearAccount { year: entry.on.year })
    account.paid = money.add(account.paid, entry.amount)
  }

  accounts = years.values().sorted_by(account => account.year)
  proof years_add_up(accounts, paid)
  accounts
}

proof fn years_add_up(years: [YearAccount], paid: [Entry]) {
  require every at in 1..years.size { years[at - 1].year < years[at].year }
  require every account in years { account.paid.units == total_in(account.year, paid) }
  claim years.sum(account => account.paid.units) == paid.sum(entry => {
    if years.any(account => account.year == entry.on.year) { entry.amount.units } else { 0 }
  })

  last = years.last() else return
  earlier = years[..years.size - 1]
  years_add_up(earlier, paid)
  prove every account in earlier { account.year < last.year }
}

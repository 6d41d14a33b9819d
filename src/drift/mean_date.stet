// The mean of some dates. It's kept as a fraction, so that the days between two of them are as
// accurate as a float can be, however near they are to each other, and however far from any start.
pub module

import ledger/facts { Dates }

pub type MeanDate {
  pub readonly total: Int,  // of the day numbers
  pub readonly count: Int where it >= 1,
}
  claim -7_000_000 * @count <= @total <= 7_000_000 * @count

pub fn MeanDate.of(dates: Dates) -> MeanDate {
  claim result.total == dates.sum(date => date.day_number()) and result.count == dates.size

  MeanDate { total: dates.sum(date => date.day_number()), count: dates.size }
}

pub fn MeanDate.days_since(self, origin: MeanDate) -> F64 {
  // The difference is exact until it's turned into a float.
  claim identical(
    result,
    F64(@total * origin.count - origin.total * @count) / F64(@count * origin.count),
  )

  tested claim (result - F64(@total) / F64(@count) + F64(origin.total) / F64(origin.count)).abs()
    <= 1e-6

  F64(@total * origin.count - origin.total * @count) / F64(@count * origin.count)
}

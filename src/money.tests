test "a cost is rounded to the nearest hundredth of a cent" (units: u32) {
  expect to_daily_dollars((F64(units) + 0.49) / 100.0) == DailyDollars.units(Int(units))
  expect to_daily_dollars((F64(units) + 0.51) / 100.0) == DailyDollars.units(Int(units) + 1)
}

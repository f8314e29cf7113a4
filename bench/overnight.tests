// The same report, written directly.
fn expected(report: Report, count: Int, is_bad: Bool) -> Totals {
  var feed = report.feed(count, is_bad), totals = Totals {}
  for record in 0..count {
    :value(balance) = feed.read(record, 0) else panic("a balance is always there")
    rate = if feed.read(record, 1) is :value(given) {
      given
    } else {
      totals.repairs += 1
      150
    }

    days = if feed.read(record, 2) is :value(given) {
      given
    } else {
      totals.pauses += 1
      if totals.pauses % 2 == 0 { continue }
      30
    }

    charged = if balance < 100_000 { 250 } else { 0 }
    totals.fees += charged
    totals.total += balance * rate * days * 80 / 365_000_000 - charged
  }

  totals
}

test "the report's totals are right on both feeds" {
  (report, is_bad) = (build_report(), each(false, true))
  totals = report.run(20_000, is_bad, each(Pace.all), _ => {})
  expect totals == expected(report, 20_000, is_bad)
  expect totals.pauses == 36 and totals.repairs == if is_bad { 20_000 } else { 20 }
  expect 1800 < totals.fees / 250 < 2200
}

fn last_day(delivered_on: Str, months: Months) -> Text {
  "{window(Date.parse(delivered_on) else panic("not a date"), months).last_day}"
}

expect last_day("2026-03-15", 12) == "2027-03-14"
expect last_day("2026-01-01", 18) == "2027-06-30"
expect last_day("2026-01-28", 1) == "2026-02-27"
expect last_day("2026-01-31", 1) == "2026-02-28"
expect last_day("2024-02-29", 12) == "2025-02-28"
expect last_day("2999-12-31", 1200) == "3099-12-30"

// Inputs that the tests share. Nothing here uses the package or the model.
import time { Date }

pub type FewMonths = Int where -60 <= it <= 60
pub type FewDays = Int where -100 <= it <= 100

pub fn date(text: Str) -> Date { Date.parse(text) else panic("{text} isn't a date") }

pub fn add_days(start: Date, days: Int) -> Date {
  start.plus_days(days) else panic("the test has left the calendar")
}

// A small period to make a schedule from, and whether that keeps off weekends.
pub data Plan { months: Int, days: Int, keeps_off_weekends: Bool = false }

// These are months and days. Three days is the shortest period that can keep off weekends.
const steps: List<(Int, Int)> = [(0, 3), (0, 7), (1, 0), (1, 1), (1, 15), (2, 40), (3, 0), (12, 0)]

pub const plans: List<Plan> = [Plan { months: 0, days: 1 }]
  + steps.map(((months, days)) => Plan { months, days })
  + steps.map(((months, days)) => Plan { months, days, keeps_off_weekends: true })

// First dates that the rules treat differently. From 2096, the year 2100 has no leap day.
pub const first_dates: List<Text> = [
  "2027-01-01", "2027-01-31", "2027-02-28", "2026-11-30", "2096-02-29",
]

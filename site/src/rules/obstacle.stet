// Says why a schedule has no lasting lines.
import ./day_shift { rule_of, simplified }
import ./field { Field }
import ./schedule { Schedule }

// What stood in the way, given that no lines were found that are right in every year.
pub fn obstacle(schedule: Schedule) -> Str {
  days = simplified(schedule.days)
  match rule_of(days) {
    :by_date => leap_year_obstacle
    :by_either if days.months == Field.month.every_value() => leap_year_obstacle
    :by_weekday | :by_either => "Some of its runs cross into another month, and no lines were found that follow them there in every year."
    :by_both => "It needs both a date and a weekday, and no lasting lines were found, so it's fitted to the previewed year's dates."
  }
}

const leap_year_obstacle =
  "Its runs cross the end of February, and cron can't tell a leap year from any other."

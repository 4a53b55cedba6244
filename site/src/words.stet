// How the screens word dates, ranks and classes.
import locale
import time
import ../../share/label { Label }
import ../../src/class { Details }

pub fn ordinal(number: Int) -> Text { "{number}{ordinal_ending(number % 100, number % 10)}" }

table ordinal_ending(last_two_digits: Int, last_digit: Int) -> Str {
  11..=13 | _ => "th"
  _       | 1 => "st"
  _       | 2 => "nd"
  _       | 3 => "rd"
  _       | _ => "th"
}

expect [1, 2, 3, 4, 11, 13, 21, 112].map(ordinal).join(" ")
  == "1st 2nd 3rd 4th 11th 13th 21st 112th"

// As in "Tue, Mar 2, 6:00 PM".
pub fn when(label: Label) -> Text { "{short_day(label.day)}, {locale.time(label.time)}" }

fn short_day(day: time.Date) -> Text {
  "{locale.date(day, :short_weekday)}, {locale.date(day, :month_and_day)}"
}

// Many classes share a title, so this has the time too.
pub fn full_name(label: Label) -> Text { "{label.title} ({when(label)})" }

// As in "60 min · Maya · Studio 1".
pub fn particulars(details: Details) -> Text {
  parts: List<Text> = ["{details.minutes} min", details.instructor, details.room]
  parts.filter(part => not part.is_blank()).join(" · ")
}

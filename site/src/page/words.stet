// How times and floors are written on the page.
import ../rules/agenda { Time, day, hour, minute }
import ../rules/tower { Floor, street }

pub fn time_of_day(time: Time) -> Text {
  "{time % day / hour}:{(time % hour / minute).zero_pad(2)}"
}

// None stands for a mean of nothing.
pub fn duration(seconds: Int?) -> Text {
  total = seconds else return "–"
  if total < minute { "{total}s" } else { "{total / minute}m {(total % minute).zero_pad(2)}s" }
}

pub fn floor_name(floor: Floor) -> Text {
  if floor == street { "the street" } else { "floor {floor}" }
}

// Lists floors in order, with runs shortened, as in "street, 26–49".
pub fn floor_list(floors: [Floor]) -> Text {
  var runs = List<(Floor, Floor)>()
  for floor in floors {
    if runs.last() is some((first, last)) and last == floor - 1 and first != street {
      runs[runs.size - 1].1 = floor
    } else {
      runs.push((floor, floor))
    }
  }

  if runs.is_empty() { return "none" }
  names = runs.map(((first, last)) => if first == street {
    "street"
  } else if first == last {
    "{first}"
  } else {
    "{first}–{last}"
  })

  if names.size <= 5 {
    names.join(", ")
  } else {
    "{names[..3].join(", ")} … {names[names.size - 1]}"
  }
}

expect time_of_day(day + 8 * hour + 5 * minute + 59) == "8:05"
expect [none, 59, 60, 725].map(duration) == ["–", "59s", "1m 00s", "12m 05s"]
expect floor_list([]) == "none"
expect floor_list([0, 1, 2, 3, 7, 9, 10]) == "street, 1–3, 7, 9–10"
expect floor_list([2, 4, 6, 8, 10, 12]) == "2, 4, 6 … 12"

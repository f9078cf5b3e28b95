import ./farm_file
import ./helpers { day, recipes, week }

fn first_monday(rows: Str, first_week: Str, setup: Str = recipes) -> Monday {
  load(farm_file.parse(setup + rows), week(first_week)).1
}

test "a growing batch may have started in the first week, but no later" {
  expect first_monday("[growing]\noyster | 1 block | 2027-01-10", "2027-W01") == day("2027-01-04")
  expect first_monday("[growing]\noyster | 1 block | 2027-01-11", "2027-W01") fails Mistake {
    line: 13,
    ..,
  }
}

test "a bag may have been opened in the first week, but no later" {
  stock =
    "[supplies]\nstraw | substrate | 9 kg | 0 days | Mill | keeps 9 days\n[stock]\nstraw | 4 kg"
  expect first_monday("{stock} | opened 2027-01-10", "2027-W01") == day("2027-01-04")
  expect first_monday("{stock} | opened 2027-01-11", "2027-W01") fails Mistake {
    line: 15,
    message: "a bag in stock can't have been opened after 2027-W01",
  }
}

expect first_monday("", "9999-W01") fails :past_year_9999

test "a flush may come on the last day of 9999, but no later" {
  slow = recipes.replace("70 days", "364 days") + "[growing]\nshiitake | 1 block | "
  expect first_monday("9999-01-01", "9998-W53", slow) == day("9998-12-28")
  expect first_monday("9999-01-02", "9998-W53", slow) fails :past_year_9999
}

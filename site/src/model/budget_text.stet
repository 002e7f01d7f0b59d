// Reads the budget that was typed into its field.
import unicode
import ./prices { Budget, max_budget }

pub data Problem { message: Text }

// A blank field means no limit. An amount may be written as the page writes one, as in "$1,200".
pub fn read_budget(typed: Str) -> Budget? {
  text = unicode.trim(typed)
  if text.is_empty() { return none }
  budget = read_amount(text.strip_prefix("$") else text) else fail Problem {
    message: "Give the budget in whole dollars, from 0 to {max_budget.with_commas()}, "
      + "or leave it blank for no limit.",
  }

  budget
}

fn read_amount(text: Str) -> Budget? {
  amount = try text.replace(",", "").parse_digits(10)

  // Any other comma might be meant as a decimal point.
  if text.has(',') and text != amount.with_commas() { return none }
  Budget.of(amount)
}

test read_budget {
  ""       => none
  "  "     => none
  "0"      => some(0)
  " 487 "  => some(487)
  "9999"   => some(9_999)
  "9,999"  => some(9_999)
  "$1,200" => some(1_200)
}

test "anything but whole dollars in range is refused" {
  typed = each(
    "12.50",
    "12.00",
    "12,50",
    "0,500",
    "-1",
    "-0",
    "+5",
    "10000",
    "10,000",
    "lots",
    "$",
    "1 2",
    "1e3",
    "99999999999999999999",
  )
  expect read_budget(typed) fails _
}

test "every budget reads back as its field shows it" (budget: Budget) {
  expect read_budget("{budget}") == budget
}

// What the island charges, in whole dollars.
import ./island { Place, travel_minutes }
import ./party { Person }
import ./tours { Tour }

pub const youngest_who_pays = 3
pub const youngest_at_full_price = 12
pub const van_dollars_a_minute = 1

// The most that the whole party will spend on the day.
pub const max_budget = 9_999
pub type Budget = Int where 0 <= it <= max_budget

// For one person at full price. Nowhere else serves lunch.
pub table lunch_price(place: Place) -> Int {
  :shack   => 12
  :wharf   => 18
  :terrace => 24
  else     => 0
}

// What these people pay between them for one tour or one lunch.
pub fn price_for(people: [Person], full_price: Int) -> Int {
  people.sum(person => share(person.age, full_price))
}

fn share(age: Int, full_price: Int) -> Int {
  if age < youngest_who_pays { return 0 }
  if age < youngest_at_full_price { full_price.ceil_div(2) } else { full_price }
}

// One van takes a group of any size between two meetings, by way of its tour if it has one.
pub fn van_fare(from: Place, tour: Tour?, to: Place) -> Int {
  stop = tour?.place else to
  (travel_minutes(from, stop) + travel_minutes(stop, to)) * van_dollars_a_minute
}

pub data Bill { tours: Int, vans: Int, lunch: Int }

pub fn Bill.total(self) -> Int { @tours + @vans + @lunch }

test share {
  2, 25  => 0
  3, 25  => 13
  11, 24 => 12
  12, 25 => 25
}

test "half prices are rounded up for each child, and not for all of them together" {
  twins = ["Ivy", "Mia"].map(name => Person { name, age: 5 })
  expect price_for(twins, 25) == 26
}

expect van_fare(:pier, Tour.sanctuary, :pier) == 80
expect van_fare(:pier, Tour.beach, :wharf) == 10 + 15
expect van_fare(:shack, none, :pier) == 25

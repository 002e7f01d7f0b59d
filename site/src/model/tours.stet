// The tours that the desk sells, and their limits.
import json { Json }
import ./clock { IslandTime }
import ./island { Place }
import ./party { Level, Person, Skill, Wish }

// Every tour wants its guests there this long before it starts.
pub const check_in_minutes = 10

// Where two tours grant the same wish, the desk would sooner offer the one with more stars.
pub table Tour | title: Str            | wish: Wish  | place: Place | minutes: Int | dollars: Int | stars: Int {
  reef         | "Outer reef snorkel"  | :snorkeling | :marina      | 135          | 79           | 2
  cove         | "Turtle Cove snorkel" | :snorkeling | :cove        | 90           | 49           | 1
  zip_line     | "Canopy zip line"     | :thrills    | :ridge       | 120          | 99           | 2
  tubing       | "River tubing"        | :thrills    | :river       | 90           | 65           | 1
  falls        | "Waterfall hike"      | :rainforest | :falls       | 135          | 59           | 2
  gardens      | "Hummingbird trail"   | :rainforest | :gardens     | 75           | 29           | 1
  beach        | "Sugar Bay beach"     | :beach      | :bay         | 105          | 20           | 2
  dolphins     | "Dolphin sail"        | :animals    | :marina      | 120          | 69           | 2
  sanctuary    | "Turtle sanctuary"    | :animals    | :sanctuary   | 60           | 25           | 1
  fort         | "Fort ramparts walk"  | :history    | :fort        | 90           | 24           | 2
  railway      | "Sugar cane railway"  | :history    | :station     | 90           | 45           | 1
  rum          | "Rum distillery"      | :tasting    | :distillery  | 90           | 55           | 2
  cocoa        | "Chocolate making"    | :tasting    | :estate      | 90           | 52           | 1
  stroll       | "Old Town at leisure" | :anything   | :town        | 45           | 0            | 0
}

Tour is Json

pub table blurb(tour: Tour) -> Str {
  :reef      => "A catamaran to the drop-off, for eagle rays in open water."
  :cove      => "Calm, shallow water, where green turtles graze."
  :zip_line  => "Nine lines over the gorge, and 200 steps up to the first."
  :tubing    => "Bob down small rapids under the bamboo."
  :falls     => "A muddy scramble to the foot of a 90-foot fall."
  :gardens   => "A shaded boardwalk among orchids and tree ferns."
  :beach     => "Loungers, shade and a ramp right down to the sand."
  :dolphins  => "A slow schooner along the coast where the spinners play."
  :sanctuary => "Meet this season's hatchlings, all on one level."
  :fort      => "Cannons, tunnels and the best view of your ship."
  :railway   => "Open carriages through the old estates, with a storyteller."
  :rum       => "A water wheel, copper stills and five rums to sip."
  :cocoa     => "Crack the pods, grind the beans and take your bar home."
  :stroll    => "The spice market, coconut ices and benches in the shade."
}

pub data Limits {
  min_age: Int = 0,
  max_age: Int? = none,
  swimming: Level = :low,
  walking: Level = :low,
}

pub table limits(tour: Tour) -> Limits {
  :reef                                       => Limits { min_age: 10, swimming: :strong }
  :cove                                       => Limits { min_age: 6, swimming: :fair }
  :zip_line                                   => Limits { min_age: 10, max_age: 70, walking: :strong }
  :tubing                                     => Limits { min_age: 7, swimming: :fair, walking: :fair }
  :falls                                      => Limits { min_age: 8, walking: :strong }
  :gardens or :fort                           => Limits { walking: :fair }
  :dolphins or :cocoa                         => Limits { min_age: 5 }
  :rum                                        => Limits { min_age: 18 }
  :beach or :sanctuary or :railway or :stroll => Limits {}
}

fn at(hour: Int, minute: Int = 0) -> IslandTime { IslandTime { minutes: hour * 60 + minute } }

// Tours run by the island's clock. These are in order.
pub table departures(tour: Tour) -> List<IslandTime> {
  :reef      => [at(9, 45), at(14)]
  :cove      => [at(9), at(10, 30), at(14)]
  :zip_line  => [at(8, 30), at(10), at(14)]
  :tubing    => [at(10, 15), at(14, 15)]
  :falls     => [at(8, 30), at(10)]
  :gardens   => [at(9), at(10, 30), at(14), at(15, 30)]
  :beach     => [at(9), at(10), at(11), at(13, 30), at(14), at(14, 30), at(15, 30)]
  :dolphins  => [at(10), at(14), at(16, 30)]
  :sanctuary => [at(9, 30), at(11), at(14, 15), at(15, 30)]
  :fort      => [at(9), at(10, 30), at(14), at(16)]
  :railway   => [at(10, 15), at(14, 15)]
  :rum       => [at(10, 30), at(14, 15), at(16)]
  :cocoa     => [at(10, 15), at(14)]
  :stroll    => List.filled_by(25, half_hours => at(7, half_hours * 30))
}

pub fn Tour.needs(self, skill: Skill) -> Level {
  match skill {
    :swimming => limits(self).swimming
    :walking => limits(self).walking
  }
}

pub fn Tour.takes_age(self, age: Int) -> Bool {
  limits(self).min_age <= age <= (limits(self).max_age else age)
}

// Whether the person has said that they fall short of what this tour needs.
pub fn Tour.is_beyond(self, person: Person, skill: Skill) -> Bool {
  person.level(skill) is some(level) and level.rank < @needs(skill).rank
}

// Whether this tour depends on an answer that the person hasn't given.
pub fn Tour.must_ask(self, person: Person, skill: Skill) -> Bool {
  @needs(skill) != :low and person.level(skill) is none
}

// Whether nothing that's known so far keeps the person off this tour.
pub fn Tour.might_take(self, person: Person) -> Bool {
  @takes_age(person.age) and not @is_beyond(person, :swimming) and not @is_beyond(person, :walking)
}

// Whether the person is known to meet all of this tour's limits.
pub fn Tour.takes(self, person: Person) -> Bool {
  @might_take(person) and not @must_ask(person, :swimming) and not @must_ask(person, :walking)
}

// Old Town needs no booking and can't be skipped, so there's always somewhere for the rest to go.
pub fn Tour.can_be_skipped(self) -> Bool { self != :stroll }

pub fn Tour.has_no_limits(self) -> Bool { limits(self) == Limits {} }

pub fn Tour.grants_wish_of(self, person: Person) -> Bool {
  person.has_wish() and person.wish == @wish
}

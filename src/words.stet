// How the game words a number, a pile, a difference, a sale and a week's score. A screen's headings
// and advice are with the code that draws it.
import ./customers { Customer }
import ./layout { PileId, corner_of, depth_of }
import ./memory { Memory }
import ./pace { Pace }
import ./pile { Piles }
import ./records { Records }
import ./seller { Sale }
import ./sight { Feature, actual }
import ./week { Week }

pub type Change = gap | extra | sunk | grown | limes | fewer_limes

pub fn change_in(feature: Feature, piles: Piles, memory: Memory) -> Change {
  is_less = actual(piles, feature) < memory.recall(feature)
  match feature.aspect {
    :bunch(_) => if is_less { :gap } else { :extra }
    :height => if is_less { :sunk } else { :grown }
    :limes => if is_less { :fewer_limes } else { :limes }
  }
}

// These are short, so that two fit on the plank under a pile.
pub table label(change: Change) -> Str {
  :gap         => "gap"
  :extra       => "extra"
  :sunk        => "sunk"
  :grown       => "tall"
  :limes       => "lime"
  :fewer_limes => "lime"
}

// The game spells out only these.
pub fn number(count: Int) -> Str {
  require 1 <= count <= 5

  ["one", "two", "three", "four", "five"][count - 1]
}

pub fn pile_name(id: PileId) -> Text {
  corner = corner_of(id)
  "the {if depth_of(id, corner.side) == 0 { "outer" } else { "inner" }} {corner.title} pile"
}

pub fn describe(feature: Feature, piles: Piles, memory: Memory) -> Text {
  name = pile_name(feature.pile)
  now = actual(piles, feature)
  before = memory.recall(feature)
  match change_in(feature, piles, memory) {
    :gap | :extra => "{name} showed {before.with_noun("banana", "bananas")}, and now shows {now}"
    :sunk => "{name} has sunk"
    :grown => "{name} has grown"
    :limes => "there's green under {name}"
    :fewer_limes => "a lime has gone from under {name}"
  }
}

// Of the customers who buy nothing, only the chef is reported.
pub fn report_of_sale(customer: Customer, sale: Sale?) -> Text? {
  bought = sale else return if customer is :chef { "The chef bought nothing." } else { none }
  deed = if customer is :chef { "The chef bought" } else { "She has sold" }
  "{deed} {number(bought.count)} from {pile_name(bought.pile)}."
}

pub fn score(week: Week) -> Text {
  suppers = week.full_suppers().with_noun("full supper", "full suppers")
  "{suppers}, and a total haul of {week.total_haul()}"
}

pub fn best_week(records: Records, pace: Pace) -> Text {
  best = records.best(pace) else return "No best week at the {pace.title} pace yet."
  "Best {pace.title} week: {score(best)} (week {best.seed})."
}

import ./pile { Pile }
import ./sight { Aspect }

fn described(before: Pile, after: Pile, aspect: Aspect) -> Text {
  describe(Feature { pile: 6, aspect }, [after; 8], Memory.of([before; 8]))
}

test "each kind of difference has its words" {
  full = Pile.full(3)
  faked = Pile { left: 1, right: 3, loose: 1, limes: 1 }
  name = "the inner bottom right pile"
  expect described(full, faked, :bunch(:left)) == "{name} showed 3 bananas, and now shows 1"
  expect described(faked, full, :bunch(:left)) == "{name} showed 1 banana, and now shows 3"
  expect described(full, faked, :height) == "{name} has sunk"
  expect described(faked, full, :height) == "{name} has grown"
  expect described(full, faked, :limes) == "there's green under {name}"
  expect described(faked, full, :limes) == "a lime has gone from under {name}"
}

test "a sale has its words, and of the customers who buy nothing only the chef does" {
  name = "the inner bottom right pile"
  expect report_of_sale(:poet, Sale { pile: 6, count: 1 }) == "She has sold one from {name}."
  expect report_of_sale(:chef, Sale { pile: 6, count: 2 }) == "The chef bought two from {name}."
  expect report_of_sale(:chef, none) == "The chef bought nothing."
  expect report_of_sale(:poet, none) is none
}

test pile_name {
  0 => "the outer top left pile"
  1 => "the inner top left pile"
  2 => "the inner top right pile"
  3 => "the outer top right pile"
  4 => "the outer bottom left pile"
  5 => "the inner bottom left pile"
  6 => "the inner bottom right pile"
  7 => "the outer bottom right pile"
}

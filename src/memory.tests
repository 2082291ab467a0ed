test "she doesn't take a lime that she has seen for a banana" {
  expect Memory.of([Pile { left: 3, right: 1, loose: 1, limes: 2 }; 8]).bananas() == 40
}

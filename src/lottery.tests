test "she checks a suspicious corner more often" {
  var stall = morning(), seller = standing_at(:upper_left), rng = random.new(1)
  stall.steal(4, :bunch(:left))
  stall.steal(5, :bunch(:left))
  _ = seller.look(stall.piles)
  var visits = [0; 4]
  for _ in 0..8000 {
    seller.walk(edit rng)
    visits[Int(seller.corner)] += 1
  }

  // Two doubts give the bottom left five lots out of eight.
  for at, expected in [1000, 1000, 5000, 1000] { expect (visits[at] - expected).abs() < 150 }
}

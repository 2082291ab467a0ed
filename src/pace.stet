// How much of the game's time passes in a real second.
pub table Pace | percent: Int {
  brisk        | 100
  relaxed      | 50
}

// How much of the game's time passes in a real second.
pub table Pace | percent: Int | title: Str {
  brisk        | 100          | "normal"
  relaxed      | 50           | "relaxed"
}

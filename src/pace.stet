// `percent` is how much of the game's time passes in a real second, and `title` is what players
// read. The normal pace has to stay `brisk` here and in Records, since saves hold that name.
pub table Pace | percent: Int | title: Str {
  brisk        | 100          | "normal"
  relaxed      | 50           | "relaxed"
}

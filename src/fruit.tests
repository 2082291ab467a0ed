import ./screen { text_on_red }

const untouched = Impression.of(Pile.full(3))

fn drawn(pile: Pile, scale: Scale, marked: List<Aspect> = []) -> Frame {
  var frame = Frame.new((13, 5))
  Portrait { pile, remembered: untouched, scale, background: paint.night, marked }.draw(
    edit frame,
    6,
    5,
  )
  frame
}

fn rows(frame: Frame) -> List<Text> { frame.text().lines().map(row => Text(row.trim())) }

const faked = Pile { left: 3, right: 1, loose: 1, limes: 2 }

test "a pile shows its bunch, the gaps in it, and its limes under its bananas" {
  expect rows(drawn(faked, :large))
    == ["▗▛▗▛▗▛█▜▖╮ ╮", "▝▙▝▙▝▙ ▟▘╯ ╯", "▀▆▄▄▄▄▄▆▀", "▗▆█▆▖", "▗▆█▆▖"]
  expect rows(drawn(faked, :small)) == ["▟▟▟█▙╮╮", "▜▜▜ ▛╯╯", "▀▆▄▄▄▆▀", "▄█▄", "▄█▄"]
}

test "a mark covers just the part that differs" {
  expect text_on_red(drawn(faked, :small, [:bunch(:right)])) == ["▙╮╮", "▛╯╯", "", "", ""]
  expect text_on_red(drawn(faked, :small, [:limes])) == ["", "", "", "▄█▄", "▄█▄"]
}

test "a mark always shows, however little is left of the pile" (pile: Pile, aspect: Aspect) {
  expect text_on_red(drawn(pile, :large, [aspect])).any(row => not row.is_empty())
  expect text_on_red(drawn(pile, :large)).all(row => row.is_empty())
}

import ./pile { count_bananas }
import ./reckless { days, end_of_day }
import ./screen { cells_on_red, numbers_in, pointers }

fn frame_of(today: Day, page: Size) -> Frame {
  var frame = paint.blank_screen()
  draw(edit frame, today, page, number: 0)
  frame
}

fn drawn(today: Day, page: Size) -> List<Text> {
  frame_of(today, page).text().lines().map(line => Text(line))
}

test "the haul is the stash, and the evening's sum comes to the morning's bananas" {
  today = end_of_day(each(0..days))
  lines = drawn(today, 0)
  [on_stall, sold, stash, total] = numbers_in(lines[22]) else panic("the sum has four numbers")
  expect on_stall + sold + stash == total and total == count_bananas(today.morning)
  expect on_stall == count_bananas(today.stall.piles) and stash == today.stall.stash
  expect numbers_in(lines[1]) == [stash]
  for row in 0..3 {
    digits = "{stash}".char_list().map(digit => Text(large_digit(digit)[row])).join(" ")
    expect lines[1 + row].starts_with("  {digits} ")
  }
}

test "the evening says how the day ended" {
  for seed in 0..4 * days {
    today = end_of_day(seed)
    doubts = today.seller.doubts.size
    expect drawn(today, 0)[3].contains(match today.giveaway() {
      some(:monkey(_)) => "Caught in the open"
      some(:difference(_)) => "Given away by the pile"
      none => if doubts == 0 { "never suspected" } else { "with {doubts} nagging doubt" }
    })
  }
}

test "the pictures are of the morning, and of the stall at each of her looks" {
  states = reckless.states_of_day(each(0..days))
  today = states[states.size - 1]
  looks = states[1..].filter(state => state.phase is :watching(_))
  expect today.album.map(page => page.piles) == looks.map(look => look.stall.piles)
  for page, look in looks {
    piles = look.stall.piles
    limes = piles.sum(pile => Int(pile.limes))
    lines = drawn(today, page)
    expect numbers_in(lines[20]) == [count_bananas(today.morning), 0, count_bananas(piles), limes]

    // The two pictures hold just that much fruit.
    pictures = lines[7..18].join("\n")
    in_bunches = pictures.count("▟") + pictures.count("▛")
    expect in_bunches + pictures.count("▀▆▄▄▄▆▀")
      == count_bananas(today.morning) + count_bananas(piles)
    expect pictures.count("▄█▄") == limes
  }
}

test "each picture says what she believed after that look, or just before the one that caught the monkey" {
  states = reckless.states_of_day(each(0..days))
  today = states[states.size - 1]
  for page, look in states[1..].filter(state => state.phase is :watching(_)) {
    memory = if look.giveaway() is none {
      look.seller.memory
    } else {
      states[states.size - 2].seller.memory
    }

    believed = numbers_in(drawn(today, page)[19])
    expect believed == [count_bananas(today.morning), memory.bananas()]

    // Until she has a doubt, she thinks that only her own sales have left the stall.
    if look.seller.doubts.is_empty() and look.giveaway() is none {
      expect believed[1] == count_bananas(today.morning) - look.stall.sold
    }
  }
}

test "only the last picture marks a pile, and only the one that gave the monkey away" {
  today = end_of_day(each(0..days))
  for page in 0..today.album.size {
    frame = frame_of(today, page)
    red_cells = cells_on_red(frame)
    if page == today.album.size - 1 and today.giveaway() is some(:difference(feature)) {
      middle = [46, 55, 64, 73][feature.pile % 4]
      floor = if feature.pile < 4 { 12 } else { 18 }
      expect pointers(frame) == [(middle, floor)] and not red_cells.is_empty()
      expect red_cells.all(
        ((column, row)) => (column - middle).abs() <= 4 and floor - 6 < row < floor
      )
    } else {
      expect pointers(frame) == [] and red_cells == []
    }
  }
}

test rank {
  0  => "Empty Paws"
  9  => "Nibbler"
  10 => "Light Fingers"
  29 => "Window Dresser"
  30 => "Master Forger"
  40 => "The Phantom of the Awning"
}

expect Set.of("0123456789".char_list().map(digit => large_digit(digit).join("\n"))).size == 10

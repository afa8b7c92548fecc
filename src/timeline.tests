import ./fixtures { two_walks }
import ./screens { Screen, end, screen, to_reading }

test "trails whose initials are two columns wide go by their numbers on the timeline" {
  walk = fixtures.walked(fixtures.wavering, fixtures.side_by_side("滝の道", "尾根道"))
  expect screen(walk, "2").contains("Live     121211\nFinal    111111\n")
}

type TrailNumber = Int where 1 <= it <= 25

test "a trail's mark is its initial if that's one column wide, or else its number's last digit" (
  drawn: Char,
  number: TrailNumber,
) {
  // Few characters have no width, so an accent and a zero-width space are always tried.
  initial = "{each(drawn, '🌲', '\u{301}', '\u{200b}')}"
  if initial.is_blank() { return }  // The park's reader trims names.
  trails = List.filled_by(number, index => {
    fixtures.trail("{initial} Trail", [(0, 100 * index), (8, 100 * index)])
  })

  // This is how the initial is drawn, which for a control character is as a question mark.
  var cell = tui.Frame.new((2, 1))
  cell.put(0, 0, initial, Style {})
  mark = if tui.display_width(initial) == 1 { Text(cell.text().trim()) } else { "{number % 10}" }
  walk = fixtures.matched(park.Park(trails), List.filled(2, (0, 100 * (number - 1))))
  marks = mark.repeat(2)
  expect screen(walk, end).contains("Live     {marks}\nNow      {marks}\n")
  expect screen(walk, "2").contains("Live     {marks}\nFinal    {marks}\n")
}

test "the timeline, the sentences and n go by a place's own wait, and the label by the common one" {
  walks = two_walks(fixtures.three_places("wait 3"))
  expect Screen(walks, end).contains("Wait 0       ♪\n")
  expect Screen(walks, "]{end}").contains("Wait 1       ♪\n")
  expect Screen(walks, to_reading(5)).told().contains("The guide announces Waterfall.")
  expect Screen(walks, "3").rows()[7..] == ["0:40 Waterfall right"]

  slow_bridge = two_walks(fixtures.three_places().replace("300.0,1", "300.0,1 wait 2"))
  expect Screen(slow_bridge, ".n").contains("Reading 4 of 4")
}

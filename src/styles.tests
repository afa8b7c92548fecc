test "each verdict has a color of its own" {
  used = [place, missed][..] + Verdict.all.map(judged => verdict(judged))
  expect used.all(style => used.count(other => other.color == style.color) == 1)
}

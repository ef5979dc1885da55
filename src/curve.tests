import ./learning { after }

test "gaps with too few ratings are pooled with their neighbors" {
  tastings = after(2, [4]) + after(3, [4, 5]) + after(9, [3, 4, 5]) + after(none, [2])
  expect points(tastings, :unknown).map(it => (it.shortest, it.longest, it.average.tenths))
    == [(2, 3, 43), (9, 42, 35)]
}

test "every rating is in one point, once there are enough to show" (
  drawn: List<(u8, scores.Score)>,
) {
  tastings = drawn.map(((gap, score)) => Tasting { gap: Int(gap) + 1, score })
  shown = points(tastings, learning.learn(tastings)).sum(point => point.average.count)
  expect shown == if drawn.size < 3 { 0 } else { drawn.size }
}

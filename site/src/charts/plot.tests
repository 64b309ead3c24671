import ../helpers/surveys { Small, incomes, survey_of, unlimited, unmoved }
import ../rules/survey { Published, Survey }

const frame = Frame { left: 10.0, top: 20.0, width: 300.0, height: 200.0 }

// Four bands, any of which may be empty. Each household earns its extra above its band's floor.
fn tallied(extras: [List<Small>; 4], shapes: [Shape]) -> Curve? {
  table = List.filled_by(4, at => Published {
    from: 50 * at,
    under: if at < 3 { some(50 * at + 41) } else { none },
    households: extras[at].size,
    income: extras[at].sum(extra => 50 * at + extra),
  })

  Curve.shaped(try Survey.of(table, table.sum(row => row.households)), shapes, unmoved(4))
}

// Whether this is where the poorest `rank` of these households belong in the frame.
fn is_plotted(point: Point, earned: [Int], rank: Int) -> Bool {
  point.x.is_near(10.0 + 300.0 * F64(rank) / F64(earned.size), 1e-6)
    and point.y.is_near(220.0 - 200.0 * F64(earned[..rank].sum()) / F64(earned.sum()), 1e-6)
}

test "what's drawn is the households' own curve, from pin to pin" (
  extras: [List<Small>; 4],
  shapes: [Shape; 4],
) {
  shown = tallied(extras, shapes) else return
  (pieces, earned) = (pieces_of(shown, frame), incomes(shown.everyone))
  expect pieces.map(piece => piece.at) == [0, 1, 2, 3].filter(at => extras[at].size > 0)
  for piece in pieces {
    line = piece.line()
    var rank = extras[..piece.at].sum(it => it.size)
    expect is_plotted(piece.start, earned, rank) and is_plotted(line[0], earned, rank)
    expect is_plotted(piece.end, earned, rank + extras[piece.at].size)
    expect line.size == shown.spreads[piece.at].size + 1
    for at, group in shown.spreads[piece.at] {
      rank += group.households
      expect is_plotted(line[at + 1], earned, rank)
    }
  }
}

test "the drawn curve never goes back, or bends the wrong way" (
  extras: [List<Small>; 4],
  shapes: [Shape; 4],
) {
  shown = tallied(extras, shapes) else return
  line = pieces_of(shown, frame).flat_map(piece => piece.line())
  var slope = 0.0
  for at in 1..line.size {
    step = line[at].minus(line[at - 1])
    if step.x.hypot(step.y) < 1e-6 { continue }

    expect step.x > 0.0 and -step.y / step.x >= slope - 1e-6
    slope = -step.y / step.x
  }
}

test "each band's room reaches the curve that's lowest there, wherever the cut-off is assumed" {
  survey = survey_of(unlimited([(3, 300), (2, 800)]))
  pieces = pieces_of(
    Curve.shaped(survey, [:smooth, :smooth], [:moved(each(100, 250, 400)), :start]),
    frame,
  )
  expect pieces[0].room().any(it => is_plotted(it, [0, 0, 300, 400, 400], 2))
  expect pieces[1].room().any(it => is_plotted(it, [100, 100, 100, 100, 700], 4))
}

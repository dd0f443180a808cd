type Place = Int where 0 <= it <= 12

test "stretches match painting each ruling over the last" (
  drawn: List<(Place, Place, Restriction, Bool)>,
) {
  var rulings = List<Ruling>(), is_off = [false; 12], is_unnamed = [false; 12]
  for index, (start, end, restriction, applies) in drawn {
    rulings.push(Ruling { span: Span { start, end }, restriction, applies, mark_at: index })
    for at in start..end {
      if restriction is :off_record { is_off[at] = applies } else { is_unnamed[at] = applies }
    }
  }

  var expected = List<(Int, Terms)>(), found = List<(Int, Terms)>()
  for at in [0, 1, 2, 3, 4, 7, 8, 9, 10, 11] {
    expected.push(
      (at, if is_off[at] { :off_record } else if is_unnamed[at] { :unnamed } else { :on_record })
    )
  }

  for stretch in divide([Span { start: 0, end: 5 }, Span { start: 7, end: 12 }], rulings) {
    for at in stretch.span.start..stretch.span.end { found.push((at, stretch.standing.terms())) }
  }

  expect found == expected
}

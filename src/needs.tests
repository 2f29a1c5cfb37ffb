// A province (0) with a district (1), which has two villages (2 and 3).
fn province() -> Needs {
  var needs = Needs {}
  district = needs.add_place(needs.add_place(none))
  for _ in 0..2 { _ = needs.add_place(district) }
  needs
}

fn all_needs(needs: Needs) -> List<Int> { needs.places.map(place => place.need()) }

test "of several reports for one village, the largest counts" {
  var needs = province()
  for quantity in [40, 50, 50, 30] { needs.report(2, quantity) }
  expect all_needs(needs) == [50, 50, 50, 0]
}

test "a district needs the larger of its own report and its villages' total" {
  var needs = province()
  needs.report(1, 100)
  needs.report(2, 60)
  expect all_needs(needs) == [100, 100, 60, 0]

  needs.report(3, 70)
  expect all_needs(needs) == [130, 130, 60, 70]
}

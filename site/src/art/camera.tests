test "the wide view holds the whole fall, and the horizon stays above the water's edge" {
  ledge = each(Ledge.all)
  wide = taking_in(ledge)
  for ms in 0..=ledge.fall_time() by 20 {
    seen = wide.project(in_world(ledge.center_at(ms)))
    expect seen.x.abs() < 420.0 and seen.y.abs() < 420.0
    for tenths in 0..=10 {
      camera = following(ledge.center_at(ms)).toward(wide, F64(tenths) / 10.0)
      expect camera.horizon < camera.waterline()
    }
  }
}

test "the close view has her center in the middle" {
  center = Ledge.pine.center_at(700)
  expect following(center).project(in_world(center)) == Point {}
}

import ./judging { entry_of }
import ./naming { name_of }

test "the coach's showpieces all earn tens" {
  (ledge, number) = each(
    (Ledge.harbor, "107"),
    (Ledge.lighthouse, "5253"),
    (Ledge.tooth, "5172"),
    (Ledge.pine, "5374"),
    (Ledge.arch, "5497"),
  )
  flight = showpiece(ledge).flight
  expect flight.has_landed() and name_of(flight).number() == number
  expect entry_of(flight).award() == 60
}

expect Ledge.all.map(ledge => call_at(ledge).spin) == [9, 8, 8, 9, 10]

test "a showpiece is the same when it's played a frame at a time" {
  model = showpiece(:pine)
  var fall = Fall(model.flight.launch)
  for ms in 0..4000 by 7 { fall.follow(model, ms) }
  expect fall == model
}

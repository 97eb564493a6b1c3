test "space can be consumed up to the limit, and no further" {
  var pacer = Pacer(Settings { limit: 1000, used: 400 })
  expect pacer.consume(601) fails OverLimit { wanted: 601, room: 600 }
  expect pacer.consume(Int.max_value()) fails OverLimit { .. }
  pacer.consume(600)
  expect pacer.room() == 0
  expect pacer.consume(1) fails OverLimit { wanted: 1, room: 0 }
}

test "a pacer can't begin over its limit" {
  expect Pacer(Settings { limit: 10, used: 11 }) fails OverLimit { wanted: 11, room: 10 }
}

test "only space that's in use can be released" {
  var pacer = Pacer(Settings { limit: 1000, used: 400 })
  expect pacer.release(401) fails :freed_more_than_used
  pacer.release(400)
  expect pacer.room() == 1000
}

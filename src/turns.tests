import ./sketches { at }

test "a waiting stroke gets one more turn, after the rest, once ink beside its cell has gone" {
  var turns = Turns(2)
  expect turns.next() == 0
  turns.wait(0)
  turns.want(0, [at(5, 5), at(6, 5)])
  turns.make_room([at(5, 6), at(6, 6)])
  expect turns.next() == 1
  expect turns.next() == 0
  expect turns.next() is none
}

test "a stroke gets no other turn if it isn't waiting, or the room is made elsewhere" {
  (is_waiting, erased) = each((false, at(5, 6)), (true, at(5, 7)))
  var turns = Turns(1)
  expect turns.next() == 0
  if is_waiting { turns.wait(0) }
  turns.want(0, [at(5, 5)])
  turns.make_room([erased])
  expect turns.next() is none
}

const ann = Member { name: "ann", room: "main" }
const bo = Member { name: "bo", room: "main" }

test "nothing is kept of a room once its last member has left" {
  var lobby = Lobby {}, tx = Tx.for_test()
  lobby.join(edit tx, ann)
  lobby.leave(edit tx, ann)
  lobby.leave(edit tx, ann)
  expect lobby.rooms.is_empty() and lobby.outboxes.is_empty()
}

test "a member who doesn't read is cut off, and their outbox stops growing" {
  var lobby = Lobby {}, tx = Tx.for_test()
  lobby.join(edit tx, ann)
  for _ in 0..3000 {
    lobby.join(edit tx, bo)
    lobby.leave(edit tx, bo)
  }

  outbox = lobby.take_outbox(ann)
  expect outbox.is_last and outbox.text.ends_with("You fell too far behind.\n")
  expect outbox.text.size < max_outbox_size + 100
}

test "a stranger who keeps coming and going can't throw out a member whose network stalls" {
  var lobby = Lobby {}, tx = Tx.for_test()
  lobby.join(edit tx, ann)
  for _ in 0..3000 {
    _ = tasks.sleep(1ms)
    lobby.join(edit tx, bo) catch _ { continue }
    lobby.leave(edit tx, bo)
  }

  expect not lobby.take_outbox(ann).is_last
}

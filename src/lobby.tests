const ann = Member { name: "ann", room: "main" }
const bo = Member { name: "bo", room: "main" }

test "nothing is kept of a room once its last member has left" {
  var lobby = Lobby {}, tx = Tx.for_test()
  lobby.join(edit tx, ann)
  lobby.leave(edit tx, ann)
  lobby.leave(edit tx, ann)
  expect lobby.rooms.is_empty() and lobby.joins_allowed.is_empty() and lobby.outboxes.is_empty()
}

test "a member's mail is all kept until it's taken, and in order" {
  var lobby = Lobby {}, tx = Tx.for_test()
  lobby.join(edit tx, ann)
  _ = lobby.take_mail(ann)
  for _ in 0..3000 {
    _ = tasks.sleep(1s)
    lobby.join(edit tx, bo)
    lobby.leave(edit tx, bo)
  }

  var heard = ""
  while lobby.has_mail(ann) {
    batch = lobby.take_mail(ann)
    expect batch.text.size < batch_size + 100
    heard.add(batch.text)
  }

  expect heard == "bo joined room main. Here now: ann, bo.\nbo left.\n".repeat(3000)
}

test "a stranger who keeps coming and going can't bury a member in news" {
  var lobby = Lobby {}, tx = Tx.for_test()
  lobby.join(edit tx, ann)
  for _ in 0..3000 {
    _ = tasks.sleep(1ms)
    lobby.join(edit tx, bo) catch _ { continue }
    lobby.leave(edit tx, bo)
  }

  expect lobby.count_mail(ann) <= 2 + 2 * (19 + 3)
}

data Visits { pause_ms: u16, tries: u8, visitor: u8 }

test "in any span, a room lets in no more than twenty and one a second, but always that one" (
  script: List<Visits>,
) {
  var lobby = Lobby {}, tx = Tx.for_test(), arrivals = List<MonotonicTime>()
  lobby.join(edit tx, ann)
  arrivals.push(Clock.monotonic())
  for visits in script {
    _ = tasks.sleep(1ms * Int(visits.pause_ms))
    visitor = Member { name: "v{visits.visitor}", room: "main" }
    for _ in 0..Int(visits.tries) % 40 {
      now = Clock.monotonic()
      lobby.join(edit tx, visitor) catch _ {
        expect arrivals.size >= 20 and now - arrivals[arrivals.size - 1] < 1s
        continue
      }

      lobby.leave(edit tx, visitor)
      arrivals.push(now)
      for at, earlier in arrivals { expect arrivals.size - at <= 20 + (now - earlier).seconds() }
    }
  }
}

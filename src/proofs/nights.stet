// Why drawing more of a night leaves the start of it as it was.
part of nights

proof fn later_changes_dont_count(changes: [Change], later: [Change], from: Int) {
  require every change in later { change.at >= from }
  decreases later.size
  claim every server: Server {
    every t in 0..from {
      is_slow(changes + later, server, t) == is_slow(changes, server, t)
    }
  }

  if later.size > 0 {
    later_changes_dont_count(changes, later[..later.size - 1], from)
  }
}

// The changes that have come by `t` decide every server's speed then.
pub proof fn weather_is_settled(night: Night, count: Int, t: Int) {
  require 0 <= count <= night.changes.size, every i in 0..count { night.changes[i].at <= t }
  require count == night.changes.size or night.changes[count].at > t
  claim every server: Server {
    is_slow(night.changes, server, t) == is_slow(night.changes[..count], server, max_second)
  }
}

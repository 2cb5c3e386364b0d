// Why drawing more of a night leaves the start of it as it was.
part of nights

proof fn later_changes_dont_count(changes: [Change], later: [Change], from: Int) {
  require every change in later { change.at >= from }
  decreases later.size
  claim every server: Server {
    every t in 0..from {
      is_slow(changes + later, server, t) == is_slow(changes, server, t)
    }
  }

  if later.size > 0 {
    later_changes_dont_count(changes, later[..later.size - 1], from)
  }
}

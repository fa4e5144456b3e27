// Floods a table that's crowded with players who read nothing, until each is far behind. Only the
// built server shows what that does to its memory.
import ./harness { with_server }
import ./slow_crowd { expect_empty, flood, seat_ann, seat_slow_readers }

fn main() {
  for is_private in [false, true] {
    with_server(3s, port => {
      (ann, code) = seat_ann(port, is_private)
      flood(port, seat_slow_readers(port, 96, code), helps: 1000, code)
      _ = take ann
      expect_empty(port, code)
    })
  }
}

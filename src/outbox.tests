test "an outbox keeps its lines in order until one doesn't fit, and takes none after that" (
  sizes: List<u16>,
) {
  var outbox = Outbox(), due = "", is_full = false
  for at, size in sizes + [4094, 0, 65_000, 65_000, 65_000, 65_000, 0] {
    line = "{at}".pad_start(size)
    outbox.add_line(line)
    is_full = is_full or due.size + line.size + 1 > 256 * 1024
    if not is_full { due.add("{line}\n") }
    expect outbox.text() == due and outbox.has_overflowed == is_full
  }

  expect is_full
}

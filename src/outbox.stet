// What a player has yet to be sent.

const max_size = 256 << 10  // A player who falls further behind than this is disconnected.
const page_size = 4 << 10

// A change to a table copies each outbox that it adds to. So all but the newest text is frozen in
// pages, which copies share, and a player who is far behind costs the others next to nothing.
pub type Outbox {
  pages: List<Frozen<Text>> = [],
  newest: Text = "",
  size: Size = 0,
  pub readonly has_overflowed: Bool = false,  // If so, the connection ends after this text.
}
  claim @newest.size < page_size and @size == @contents().size

pub fn Outbox.new() -> Outbox { Outbox {} }

pub spec fn Outbox.contents(self) -> [u8] {
  @pages.flat_map(page => page.value.bytes) + @newest.bytes
}

pub fn Outbox.text(self) -> Text {
  claim result.bytes == @contents()

  var text = ""
  for page in @pages { text.add(page.value) }
  text + @newest
}

pub fn Outbox.add_line(edit self, line: Str) {
  claim @contents() == old @contents() + if @has_overflowed { "" } else { line + "\n" }
  claim @has_overflowed == old (@has_overflowed or @contents().size + line.size >= 256 * 1024)

  if @size + line.size >= max_size { @has_overflowed = true }
  if @has_overflowed { return }
  @size += line.size + 1
  @newest.add("{line}\n")
  if @newest.size >= page_size { @pages.push(Frozen.of(replace(edit @newest, ""))) }
}

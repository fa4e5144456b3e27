import ./star { max_letters, min_letters }

test "half a star" {
  expect draw(12, 24).lines() == [
    "     ▗▄████▄▖",
    "    ▐▚▚▚▚██▞▞▌",
    "    ▚██████▚▚█~-._.-~-._.-( )",
    "    ▐██▞▞████▌",
    "     ▝▀▞▞▚▚▀▘",
  ]
}

expect draw(0, 24).trim() == "( )"

fn disk_width(picture: Str) -> Int {
  widths = picture.lines().map(line => line.char_list().count(c => c != ' ' and blocks.has(c)))
  widths.max() else 0
}

test "with each letter the picture changes, and the disk dwindles but lasts to the end" {
  for letters in min_letters..=max_letters {
    for left in 1..=letters {
      before = draw(left, letters)
      after = draw(left - 1, letters)
      expect after != before
      expect disk_width(before) >= max(disk_width(after), 1)
    }
  }
}

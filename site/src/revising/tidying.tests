test "a word that a PDF broke over two lines is quoted whole" {
  expect tidy("long-\nterm photo-\nsynthesis, 1990-\n95", "my long-term plan")
    == "long-term photosynthesis, 1990-95"
  expect tidy("photo{each("-\r\n", "‐\n", "‑\n", "\u{ad}\n")}synthesis", "") == "photosynthesis"
  expect tidy("blood–\nbrain", "") == "blood–brain"
}

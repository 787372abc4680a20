test "wide boards that are barely flowing don't short a small gate" {
  moved = divide(600, WantedVolumes { under: 100, over: 900 }, WantedVolumes { under: 99, over: 0 })
  expect moved == Crossing { under: 100, over: 500 }
}

test "a wide gate that's barely flowing doesn't short small boards" {
  moved = divide(600, WantedVolumes { under: 900, over: 100 }, WantedVolumes { under: 0, over: 99 })
  expect moved == Crossing { under: 501, over: 99 }
}

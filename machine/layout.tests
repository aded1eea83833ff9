test "a window is longer if no chip is divided between two groups" {
  chips = Links.from_function(12, (from, to) => if from / 3 == to / 3 { 4 } else { 100 })
  expect [1, 2, 3, 4, 12].map(count => Layout(chips, count).window) == [4096, 100, 4, 100, 4]
}

test "one short link between groups shortens the window, whichever way it goes" {
  (sender, receiver) = (each(0..6), each(0..6))
  network =
    Links.from_function(6, (from, to) => if (from, to) == (sender, receiver) { 2 } else { 9 })
  expect Layout(network, 3).window == if sender / 2 == receiver / 2 { 9 } else { 2 }
}

test "a larger machine has a shorter window, so that fewer messages can be sent in it" {
  (cores, window) = each((2048, 4096), (2049, 4094))
  expect Layout(Links.uniform(cores, 5000), 2).window == window
}

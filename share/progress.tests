test "a career goes from an offer on the table, to waiting, to its end" {
  playing = Progress { settled: 2, released: 3, offer_count: 4 }
  expect playing.reached() == 3 and not playing.is_waiting() and not playing.is_over()

  waiting = Progress { ..playing, settled: 3 }
  expect waiting.reached() == 3 and waiting.next_offer() == 4
  expect waiting.is_waiting() and not waiting.is_over()

  over = Progress { settled: 4, released: 4, offer_count: 4 }
  expect over.reached() == 4 and not over.is_waiting() and over.is_over()
}

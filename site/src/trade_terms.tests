test "a receiver gives what the sender gets, and drops only their own athletes" {
  sent = Terms { gives: [1], gets: [2, 3], pays: 30, receives: 4, drops: [5] }
  expect for_receiver(sent, [6])
    == Terms { gives: [2, 3], gets: [1], pays: 4, receives: 30, drops: [6] }
}

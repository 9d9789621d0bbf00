test "the best is the lowest win, and a loss doesn't count" {
  var bests = Bests()
  verdicts: List<Verdict> = [:won(314), :won(350), :flower_burned, :won(289)]
  for k, verdict in verdicts {
    bests.note(:firebreak, verdict)
    expect bests.of(:firebreak) == [i32(314), 314, 314, 289][k]
  }

  read_back = json.decode<Bests>(json.encode(bests))
  expect Trial.all.map(trial => read_back.of(trial)) == [none, 289, none, none]
}

test "the newest of those who are still waiting keep their places" with Lobby = new() {
  var places = List.filled_by(5, _ => Lobby.enter())
  _ = places.remove(3)
  Lobby.keep_newest(2)
  expect Lobby.waiting.keys() == [3, 5]

  places.clear()
  expect Lobby.waiting.is_empty()
}

import json
import ./examples { Example }

test "the latest to be replaced is first, wherever the clock jumps" (seconds: List<u8>) {
  var listed = List<Kept>()
  for second in seconds {
    now = Moment.checked_from_ms(Int(second) * 1000) else panic("it's in 1970")
    entry = Kept(Piece(), now, listed)
    expected = [entry] + listed
    listed = latest_first(listed + [entry])
    expect listed == expected
  }
}

test "a piece comes back from its file as it was" (example: Example, now: Moment) {
  read = json.decode<Kept>(json.encode(Kept(example.piece(), now, [])))
  expect piece_code.parse(read.code) == example.piece() and read.replaced_at == now
}

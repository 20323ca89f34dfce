// Has an outbox act as if it were this close to overflowing, without the cost of filling it.
pub fn leave_room(edit outbox: Outbox, size: Int) { outbox.counted_size = max_counted_size - size }

test "an outbox holds 1 MiB of counted lines, whatever else it holds, and as much again once sent" {
  var outbox = Outbox()
  line = Frozen.of(List.filled(512, u8('x')))
  for _ in 0..2 {
    _ = outbox.take_all()
    outbox.add_uncounted(line)
    for _ in 0..2048 { outbox.add_counted(line) }
    expect outbox.status is :open
  }

  outbox.add_counted(line)
  expect outbox.status is :overflowed and outbox.take_all().bytes.size == 2049 * 512
}

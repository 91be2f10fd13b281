type MessageSize = Int where 1 <= it <= 9

test "batches hold every message in order, and the last has just the last two" (
  steps: List<(MessageSize, Bool)>,
  segment_bytes: MessageSize,
) {
  var batcher = Batcher.after(Segment.at(5)), messages = List<Message>(), made = List<Batch>()
  for (size, is_saved_now) in steps {
    end = batcher.end + size
    message = Message { offset: batcher.end, end, bytes: [u8(size)], received_at: none }
    messages.push(message)
    batcher.add(message, segment_bytes)
    if is_saved_now { made.append(batcher.take_full()) }
  }

  made.append(batcher.finish())
  expect made.flat_map(batch => batch.messages) == messages
  expect made.last()?.messages
    == if messages.is_empty() { none } else { copy messages.last_items(2) }

  // Each one ends as soon as it's full. Only the last two may end sooner.
  for i, batch in made.first_items(max(made.size - 1, 0)) {
    last = batch.messages.last() else panic("no batch is empty")
    expect last.offset - batch.earlier.start < segment_bytes
    expect batch.mail_bytes() >= segment_bytes or i == made.size - 2
  }
}

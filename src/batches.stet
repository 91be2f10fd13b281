// Divides a stream of messages into batches, each of which becomes a segment.
import ./mailbox { can_follow, Message }
import ./segment { Segment }

// The last segment has just this many messages, and is read again when the mailbox grows. The last
// message may have been half delivered. If it was cut off in its separator line, that line may even
// turn out to be text of the message before it, as when "From 9:00:00 2024" gains another digit.
const tail_messages = 2

// Whether the messages take up all of `start..end`, each one ending where the next begins.
spec fn fill(messages: [Message], start: Int, end: Int) -> Bool {
  end == end_of_first(messages.size, messages, start) and every i, message in messages {
    can_follow(end_of_first(i, messages, start), message.offset, message.end) and message.end <= end
  }
}

spec fn end_of_first(count: Int, messages: [Message], start: Int) -> Int {
  if 0 < count <= messages.size { messages[count - 1].end } else { start }
}

// The mail for one segment, up to `end`. `earlier` has any of it that was indexed before.
pub type Batch {
  pub readonly earlier: Segment,
  messages: List<Message> = [],
  pub readonly end: Size,
}
  claim @earlier.end <= @end and fill(@messages, @earlier.end, @end)

fn Batch.after(take earlier: Segment) -> Batch {
  end = earlier.end
  Batch { earlier, end }
}

fn Batch.mail_bytes(self) -> Size { @end - @earlier.start }

pub spec fn Batch.count(self) -> Int { @earlier.entries.size + @messages.size }

fn Batch.is_empty(self) -> Bool {
  claim result == (@count() == 0)
  claim if result { @earlier.start == @end }

  @earlier.entries.is_empty() and @messages.is_empty()
}

fn Batch.add(edit self, take message: Message) {
  proved require can_follow(@end, message.offset, message.end)

  @end = message.end
  @messages.push(message)
}

pub fn Batch.encode(self) -> segment.Encoded {
  claim result.start == @earlier.start and result.end == @end
  claim result.layout.message_count == @count()

  var built = copy @earlier
  for i, message in @messages {
    invariant built.start == @earlier.start
      and built.end == end_of_first(i, @messages, @earlier.end)
    invariant built.entries.size == @earlier.entries.size + i

    built.add(message)
  }

  built.encode()
}

// Returns this batch, and leaves an empty one that follows it.
fn Batch.finish(edit self) -> Batch {
  end = @end
  replace(edit self, Batch.after(Segment.at(end)))
}

// Whether the batches take up all of `start..end`, in order.
pub spec fn line_up(batches: [Batch], start: Int, end: Int) -> Bool {
  end == end_of_batches(batches.size, batches, start)
    and every i, batch in batches { batch.earlier.start == end_of_batches(i, batches, start) }
}

pub spec fn end_of_batches(count: Int, batches: [Batch], start: Int) -> Int {
  if 0 < count <= batches.size { batches[count - 1].end } else { start }
}

pub spec fn count_of(batches: [Batch]) -> Int { batches.sum(batch => batch.count()) }

// Holds the mail at `start..end`, which has been read but not yet taken to be saved.
pub type Batcher {
  pub readonly start: Size,
  pub readonly full: List<Batch> = [],
  batch: Batch,
  tail: List<Message> = [],
  pub readonly end: Size,
}
  claim line_up(@full, @start, @batch.earlier.start)
  claim @batch.end <= @end and fill(@tail, @batch.end, @end)

pub spec fn Batcher.count(self) -> Int { count_of(@full) + @batch.count() + @tail.size }

// The first batch will add its messages to `earlier`.
pub fn Batcher.after(take earlier: Segment) -> Batcher {
  claim result.start == earlier.start and result.end == earlier.end
  claim result.count() == earlier.entries.size

  (start, end) = (earlier.start, earlier.end)
  Batcher { start, batch: Batch.after(earlier), end }
}

// A batch is full once it has `segment_bytes` of mail.
pub fn Batcher.add(edit self, take message: Message, segment_bytes: Size) {
  proved require can_follow(@end, message.offset, message.end)
  claim @start == old @start and @end == message.end and @count() == old @count() + 1

  @hold(message)
  if @tail.size > tail_messages { @release_oldest() }
  if @batch.mail_bytes() >= segment_bytes { @close_batch() }
}

fn Batcher.hold(edit self, take message: Message) {
  proved require can_follow(@end, message.offset, message.end)
  claim @start == old @start and @end == message.end and @count() == old @count() + 1

  @end = message.end
  @tail.push(message)
}

fn Batcher.release_oldest(edit self) {
  proved require not @tail.is_empty()
  claim @start == old @start and @end == old @end and @count() == old @count()

  @batch.add(@tail.remove(0))
}

fn Batcher.close_batch(edit self) {
  claim @start == old @start and @end == old @end and @count() == old @count()
  claim @batch.count() == 0 and @batch.earlier.start == @batch.end

  if not @batch.is_empty() { @full.push(@batch.finish()) }
}

pub fn Batcher.take_full(edit self) -> List<Batch> {
  claim line_up(result, old @start, @start) and @end == old @end
  claim count_of(result) + @count() == old @count()

  @start = @batch.earlier.start
  replace(edit @full, [])
}

// Returns all that's left, with the last messages in a batch of their own.
pub fn Batcher.finish(take self) -> List<Batch> {
  claim line_up(result, @start, @end) and count_of(result) == @count()

  @close_batch()
  while not @tail.is_empty() { @release_oldest() }

  @close_batch()
  take @full
}

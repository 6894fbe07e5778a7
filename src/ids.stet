// The names and numbers that the coordinator, the partitions and their users share.
import bytes { Bytes }

// A partition's name is part of its files' names, so it has to be short enough for a file system,
// and mustn't depend on case.
const max_name_bytes = 200
const name_characters = ascii_set_where(c => c is 'a'..='z' | '0'..='9' | '-' | '_')

pub fn is_name(word: [u8]) -> Bool {
  1 <= word.size <= max_name_bytes and word.skip(0, name_characters) == word.size
}

// The name of a producer, a consumer or a partition.
pub type Name = Text where is_name(it), "must be 1 to 200 of a-z, 0-9, - and _"

// A message's number in its partition, from 0. Markers don't have one. An aborted message keeps its
// own, so readers see gaps.
pub type Offset = Int where it >= 0, "can't be negative"

pub type Count = Int where it >= 0
pub type Ordinal = Int where it >= 1

// The coordinator gives a producer a new epoch each time that it registers, and the producer
// numbers its own transactions.
pub data TransactionId { producer: Name, epoch: Ordinal, number: Ordinal }

pub TransactionId is Bytes

pub TransactionId is Shown {
  fn text(self) -> Text { "{@producer}/{@epoch}/{@number}" }
}

// A consumer has one position in each partition, which is the offset that it reads from next.
pub data PositionId { consumer: Name, partition: Name }

pub PositionId is Bytes
pub PositionId is Ordered

// A random number that a store gets when it's made, and that its copies share. Stores from before
// there were any have none.
pub type StoreId = u64

pub type Outcome = committed | aborted

expect is_name("order-events_2") and is_name("a".repeat(200))
expect not is_name(each("", "Orders", "a.b", "a/b", "a b", "é")) and not is_name("a".repeat(201))

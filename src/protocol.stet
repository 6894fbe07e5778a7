// The lines that `run` reads and prints.
must only panic explicitly

import ./ids { Count, Name, Offset, Ordinal, PositionId, TransactionId }
import ./positions { Advance }
import ./store { Message, Reply, Request }

pub const malformed_reply = "refused malformed: the line isn't a request\n"
pub const unfinished_reply = "refused malformed: the input ended in the middle of a line\n"

// Returns none if the line, which has no newline, isn't a request.
pub fn parse_request(line: [u8]) -> Request? {
  (verb, some(operands)) = line.cut(' ') else return none
  match try verb.utf8() {
    "create" => :create(try parse_name(operands))
    "register" => :register(try parse_name(operands))
    "forget" => :forget(try parse_name(operands))
    "send" => :send(try parse_message(operands))
    "position" => {
      (consumer, some(partition)) = operands.cut(' ') else return none
      :position(try parse_position(consumer, partition))
    }
    "advance" => :advance(try parse_advance(operands))
    "commit" => {
      (id, some(count)) = operands.cut(' ') else return none
      :decide(try parse_id(id), :commit(try Count.of(try count.parse_digits(10))))
    }
    "abort" => :decide(try parse_id(operands), :abort)
    else => none
  }
}

// The text is the rest of the line, byte for byte, and may be empty.
fn parse_message(operands: [u8]) -> Message? {
  (id, some(after_id)) = operands.cut(' ') else return none
  (ordinal, some(after_ordinal)) = after_id.cut(' ') else return none
  (partition, text) = after_ordinal.cut(' ')
  Message {
    transaction: try parse_id(id),
    ordinal: try parse_ordinal(ordinal),
    partition: try parse_name(partition),
    text: text else [],
  }
}

fn parse_advance(operands: [u8]) -> Advance? {
  [id, ordinal, consumer, partition, first, last] = operands.split(' ').list() else return none
  from = try parse_offset(first)
  to = try parse_offset(last)
  if to < from { return none }

  Advance {
    transaction: try parse_id(id),
    ordinal: try parse_ordinal(ordinal),
    position: try parse_position(consumer, partition),
    from,
    to,
  }
}

fn parse_position(consumer: [u8], partition: [u8]) -> PositionId? {
  PositionId { consumer: try parse_name(consumer), partition: try parse_name(partition) }
}

fn parse_id(word: [u8]) -> TransactionId? {
  (producer, some(numbers)) = word.cut('/') else return none
  (epoch, some(number)) = numbers.cut('/') else return none
  TransactionId {
    producer: try parse_name(producer),
    epoch: try parse_ordinal(epoch),
    number: try parse_ordinal(number),
  }
}

fn parse_name(word: [u8]) -> Name? { Name.of(try word.utf8()) }

fn parse_ordinal(word: [u8]) -> Ordinal? { Ordinal.of(try word.parse_digits(10)) }

fn parse_offset(word: [u8]) -> Offset? { Offset.of(try word.parse_digits(10)) }

pub fn add_reply(edit out: Text, reply: Reply) {
  match reply {
    :created => out.add("created\n")
    :registered(epoch, last) => out.add("registered epoch {epoch} last-committed {last}\n")
    :forgotten => out.add("forgotten\n")
    :stored(offset) => out.add("stored {offset}\n")
    :position(offset) => out.add("position {offset}\n")
    :advanced => out.add("advanced\n")
    :duplicate => out.add("duplicate\n")
    :decided(outcome) => out.add("{outcome.name}\n")
    :refused(reason) => out.add("refused {reason.code}: {reason.explanation}\n")
  }
}

// Shows an operator what a store holds, and checks it.
import io
import ./coordinator { Coordinator, Listed }
import ./ids { Outcome, TransactionId }
import ./segments { Partition }
import ./spans { Span }

// Says where each partition stands, which transactions hold up its readers, what each producer has
// done, and how far each consumer has got.
pub fn status(folder: io.Folder, state: Coordinator) -> Text {
  var out = ""
  segments.each_partition(state, partition => {
    index = partition.index_after(folder, partition.end.segment)
    out.add("partition {partition.name} stable {index.stable_offset()} end {index.next_offset}\n")
    for span in index.open.values().sorted_by(span => span.first) {
      out.add("  undecided {describe(span)}\n")
    }
  })

  for listed in state.list_producers() {
    Listed { name, producer } = listed
    out.add("producer {name} epoch {producer.epoch} last-committed {producer.last_committed}\n")
    if producer.latest is some(latest) and latest.outcome is none {
      out.add("  undecided {name}/{producer.epoch}/{latest.number} messages {latest.messages}\n")
    }
  }

  for id in state.positions.by_id.keys().sorted() {
    position = state.positions.get(id)
    out.add("consumer {id.consumer} {id.partition} position {position.offset()}\n")
    if position.hold is some(hold) { out.add("  undecided {hold.transaction} to {hold.to}\n") }
  }

  out
}

fn describe(span: Span) -> Text { "{span.transaction} {span.first}-{span.last}" }

// Prints every record and seal. Messages are shown by their size, so that this is no way around the
// rules for readers.
pub fn dump(folder: io.Folder, partition: Partition, print: fn([u8]) fails io.Error) {
  var offset = 0
  for number in 0..=partition.end.segment {
    print("segment {number}\n")
    contents = partition.contents(folder, number)
    for record in contents.records() {
      match record {
        :message(id, text) => {
          print("  message {offset} {id} {text.size} bytes\n")
          offset += 1
        }
        :marker(id, outcome) => print("  marker {id} {outcome.name}\n")
      }
    }

    if partition.is_sealed(number) {
      print("  sealed\n")
      for span in partition.index_after(folder, number).aborted {
        print("    aborted {describe(span)}\n")
      }
    }
  }
}

// Reads every byte of every partition. Fails unless each seal matches its segment's records, and
// all the partitions have the same outcome for each transaction.
pub fn check(folder: io.Folder, state: Coordinator) {
  segments.check_strays(folder, state)

  var outcomes = Map<TransactionId, Outcome?>()

  // The coordinator has a say too, on the transactions that it still remembers.
  for name, producer in state.producers {
    latest = producer.latest else continue
    id = TransactionId { producer: name, epoch: producer.epoch, number: latest.number }
    outcomes[id] = latest.outcome
  }

  segments.each_partition(state, partition => check_partition(folder, partition, edit outcomes))
}

// In `outcomes`, none stands for a transaction that is undecided.
fn check_partition(
  folder: io.Folder,
  partition: Partition,
  edit outcomes: Map<TransactionId, Outcome?>,
) {
  for number in 0..=partition.end.segment {
    contents = partition.contents(folder, number)
    index = partition.rebuild_index(folder, number)
    if partition.is_sealed(number) and index != partition.index_after(folder, number) {
      fail contents.segment.damaged("its seal doesn't match its records")
    }

    var found = List<(TransactionId, Outcome?)>()
    for record in contents.records() {
      if record is :marker(id, outcome) { found.push((id, outcome)) }
    }

    if not partition.is_sealed(number) {
      for id, _ in index.open { found.push((id, none)) }
    }

    for (id, outcome) in found {
      if outcomes.get_or_insert(id, outcome) != outcome {
        fail contents.segment.damaged("it disagrees with the rest of the store about {id}")
      }
    }
  }
}

// Finds a rider, or one rider's delivery, that's listed twice.
part of input

// Settling a rider twice would let the same minutes support two top-ups.
pub data RepeatedRider { id: Text }

RepeatedRider is Shown {
  fn text(self) -> Text { "the rider {json.quote(@id)} is listed twice" }
}

fn File.riders_by_id(self) -> Map<Text, Rider> fails RepeatedRider {
  claim if has_distinct_riders(@riders) {
    succeeds and are_riders_for(result, @riders)
  } else {
    fails
  }

  var riders = Map<Text, Rider>()
  for at, record in @riders {
    invariant has_distinct_riders(@riders[..at]), are_riders_for(riders, @riders[..at])

    if riders.has(record.id) { fail RepeatedRider { id: record.id } }
    riders[record.id] = record.rider()
  }

  riders
}

spec fn has_distinct_riders(records: [RiderRecord]) -> Bool {
  every j in 0..records.size {
    every i in 0..j { records[i].id != records[j].id }
  }
}

// An id that's on more than one of a rider's deliveries.
pub data RepeatedDelivery { rider: Text, id: Text }

RepeatedDelivery is Shown {
  fn text(self) -> Text {
    "{json.quote(@rider)} has more than one delivery with the id {json.quote(@id)}"
  }
}

// Counting a delivery twice would cut a top-up. This has each of a file's repeated ids once.
pub data DeliveriesRepeated { deliveries: List<RepeatedDelivery> }

DeliveriesRepeated is Shown {
  fn text(self) -> Text { @deliveries.map(delivery => "{delivery}").join("; ") }
}

fn File.repeated_deliveries(self) -> List<RepeatedDelivery> {
  claim result.is_empty() == has_distinct_deliveries(self)
  claim are_all_repeats(result, self)

  @riders.flat_map(rider => rider.repeated_deliveries())
}

fn RiderRecord.repeated_deliveries(self) -> List<RepeatedDelivery> {
  claim result.is_empty() == every id: Text { not is_sent_twice(id, @deliveries) }
  claim every it: RepeatedDelivery {
    result.has(it) == (it.rider == @id and is_sent_twice(it.id, @deliveries))
  }

  var seen = Set<Text>(), repeated = Set<Text>()
  for at, delivery in @deliveries {
    invariant every id: Text {
      seen.has(id) == any it in @deliveries[..at] { it.id == id }
        and repeated.has(id) == is_sent_twice(id, @deliveries[..at])
    }

    id = delivery.id else continue
    if seen.has(id) { repeated.add(id) } else { seen.add(id) }
  }

  repeated.map(id => RepeatedDelivery { rider: @id, id })
}

// No delivery that has an id is counted twice for its rider.
spec fn has_distinct_deliveries(file: File) -> Bool {
  every rider in file.riders {
    every id: Text { not is_sent_twice(id, rider.deliveries) }
  }
}

spec fn are_all_repeats(repeats: [RepeatedDelivery], file: File) -> Bool {
  every it: RepeatedDelivery {
    repeats.has(it) == any rider in file.riders {
      rider.id == it.rider and is_sent_twice(it.id, rider.deliveries)
    }
  }
}

spec fn is_sent_twice(id: Str, deliveries: [DeliveryRecord]) -> Bool {
  any j in 0..deliveries.size {
    any i in 0..j { deliveries[i].id == id and deliveries[j].id == id }
  }
}

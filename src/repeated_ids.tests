import ./sample_json { delivery_json, file_json, rider_json }

test "a rider who's listed twice is refused" {
  rider = rider_json("asha") + ","
  expect refusal(`"riders": [`, `"riders": [` + rider) == `the rider "asha" is listed twice`
}

// A delivery takes this many minutes, and pays as many rupees.
type TripLength = Int where 1 <= it <= 6

// Ids that differ only in their case or spaces are different ids.
table SampleId | text: Str {
  upper        | "A17"
  lower        | "a17"
  spaced       | "A17 "
}

test "a file is refused just when a rider repeats a delivery's id, and each is named once" (
  riders: List<List<(SampleId?, TripLength)>>,
) {
  var listed = List<Text>(), named = List<Text>()
  for rider, deliveries in riders {
    var deliveries_json = List<Text>()
    for index, (sample, length) in deliveries {
      deliveries_json.push(
        delivery_json("05T12:00:00", "05T12:0{length}:00", Amount(length), sample?.text)
      )
      if sample is some(id) and deliveries[..index].count(it => it.0 == id) == 1 {
        named.push("\"{rider}\" has more than one delivery with the id \"{id.text}\"")
      }
    }

    listed.push(rider_json("{rider}", deliveries: deliveries_json))
  }

  source = file_json(listed)
  expect verdict_on(source) == if named.is_empty() { "accepted" } else { named.join("; ") }
}

import json
import ./design { Piece }
import ./problem { Fault }
import ./samples { box, key, lock, room }

const keyhole =
  `{"lock":{"needs":{"in":{"kind":"key"}},"reveals":{"out":{"kind":"box","many":true}}}}`

fn faults(door: Piece) -> List<Fault> {
  pieces =
    room([("door", door), ("brass", key()), ("iron", key()), ("tin", box()), ("chest", box())])
  problems(pieces, json.decode<Catalog>(keyhole)).map(found => found.fault)
}

expect faults(lock(["brass"], ["chest"])) == []
expect faults(lock(["brass"], ["chest", "tin"])) == []
expect faults(lock()) == [:empty_slot, :empty_slot]
expect faults(lock(["brass", "iron"], ["chest"])) == [:overfull_slot]
expect faults(lock(["tin"], ["chest", "iron"])) == [:wrong_kind, :wrong_kind]
expect faults(lock(["door"], ["chest"])) == [:wrong_kind]
expect faults(:puzzle(Puzzle { type_name: "maze" })) == [:unknown_type]

test "a slot that the type doesn't have is reported" {
  door =
    `{"piece":"puzzle","type":"lock","inputs":{"in":["brass"],"out":["iron"]},"rewards":{"out":[]}}`
  expect faults(json.decode<Piece>(door)) == [:unknown_slot, :empty_slot]
}

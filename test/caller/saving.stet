// Records that a caller saves. From this folder, they can only use what an importer can.
import almanac { Date, Rules }
import bytes { Bytes }
import json { Json }

pub data World is Json, Bytes { name: Text, rules: Rules }
pub data Event is Json, Bytes { name: Text, date: Date }

// Any rules and any date come back as they were saved. So a field that's added to the rules has to
// be one that can be saved, with nothing lost.
claim every world: World {
  json.try_decode<World>(json.encode(world)) == world
    and bytes.try_decode<World>(bytes.encode(world)) == world
}

claim every event: Event {
  json.try_decode<Event>(json.encode(event)) == event
    and bytes.try_decode<Event>(bytes.encode(event)) == event
}

// Records that a caller saves. From this folder, they can only use what an importer can.
import almanac { Date, Rules }
import bytes { Bytes }
import json { Json }

pub data World is Json, Bytes { name: Text, rules: Rules }
pub data Event is Json, Bytes { name: Text, date: Date }

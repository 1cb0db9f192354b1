// How a khipu is written in a file. Proposed readings and matches aren't saved.
import json { Json }
import ./khipu { Khipu }

// `khipu` has no default, so that some other JSON file isn't taken for an empty khipu.
data Contents { khipu: Khipu }

Contents is Json { is_saved = true }

pub fn encode(khipu: Khipu) -> Text { json.pretty(json.encode(Contents { khipu })) + "\n" }

// This refuses a field that it doesn't know, which the next save would erase.
pub fn decode(bytes: [u8]) -> Khipu { json.decode_saved<Contents>(bytes).khipu }

// Nothing calls this. Its claim says that every khipu reads back exactly as it was written.
pub fn survives_saving(khipu: Khipu) -> Bool {
  claim succeeds and result

  decode(encode(khipu)) == khipu
}

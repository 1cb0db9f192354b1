// A khipu that was invented to show what the desk can do.
import ./file_format
import ./khipu { Khipu }

const contents: [u8] = embed "invented_sample.json"

pub fn invented() -> Khipu {
  file_format.decode(contents) catch _ { panic("the sample is valid") }
}

// The shape of a machine.
import ./addresses { max_tag }
import ./store { max_entries }

pub data Config {
  cores: Size,
  sets: Size = 16,               // In each core's small buffer. A page's low bits choose its set.
  ways: Size = 4,                // The entries in each set.
  tags: Size = 8,                // How many address spaces a core's buffers can hold at once.
  max_invalidations: Size = 32,  // A batch of more mappings than this becomes a full flush.
}
  where cores >= 1
    and sets.is_power_of_two()
    and 1 <= ways <= max_entries / sets
    and 1 <= tags <= max_tag
    and max_invalidations <= max_entries

// The sets and ways of a buffer. The low bits of a mapping's number choose its set.
pub data BufferShape { sets: Size, ways: Size }
  where sets.is_power_of_two() and 1 <= ways <= max_entries / sets

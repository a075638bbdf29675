// The shape of a machine.
import ./addresses { max_tag }

// The most entries that one buffer can have. A store keeps each one's position in a u32.
pub const max_entries = 1 << 32

// The highest value that a Config's max_invalidations can have.
const highest_invalidation_limit = 1 << 32

pub data Config {
  cores: Size,
  sets: Size = 16,               // In each core's small buffer. A page's low bits choose its set.
  ways: Size = 4,                // The entries in each set.
  tags: Size = 8,                // How many address spaces a core's buffers can hold at once.
  max_invalidations: Size = 32,  // A batch of more mappings than this becomes a full flush.
}
  where cores >= 1
    and is_buffer_shape(sets, ways)
    and 1 <= tags <= max_tag
    and max_invalidations <= highest_invalidation_limit

// The sets and ways of a buffer. The low bits of a mapping's number choose its set.
pub data BufferShape { sets: Size, ways: Size } where is_buffer_shape(sets, ways)

fn is_buffer_shape(sets: Size, ways: Size) -> Bool {
  sets.is_power_of_two() and 1 <= ways <= max_entries / sets
}

internal fn Config.small_shape(self) -> BufferShape { BufferShape { sets: @sets, ways: @ways } }

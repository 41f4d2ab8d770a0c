// What a call has left on a chip.
import rollback/simulated { Usage }

pub fn has_none_of(chip: [u8], words: [Str]) -> Bool { not words.any(word => chip.contains(word)) }

pub fn is_read_only(usage: Usage) -> Bool { usage == Usage { bytes_read: usage.bytes_read } }

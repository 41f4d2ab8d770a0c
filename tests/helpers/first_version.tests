// A chip that the package's first version wrote.
import codec

// The first release saved bags 1 and 2. The second is on trial, and has removed 2 and added 3.
const saved: [u8] = embed "../saved_chip.hex"

pub fn saved_contents() -> List<u8> {
  codec.from_hex(saved.replace("\n", "")) else panic("the file is in hex")
}

// Bytes with a checksum, which catches damage that would still add up, such as wax that has moved.
import bytes { Anywhere, Bytes }
import crc

pub data Sealed is Bytes { contents: List<u8>, checksum: u32 }

pub fn seal<T: Bytes<Anywhere>>(value: T) -> Sealed {
  contents = bytes.encode(value)
  Sealed { checksum: crc.crc32(0, contents), contents }
}

pub fn unseal<T: Bytes<Anywhere> + Owned>(sealed: Sealed) -> T? {
  if crc.crc32(0, sealed.contents) != sealed.checksum { return none }
  bytes.try_decode<T>(sealed.contents)
}

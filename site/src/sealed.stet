// Bytes with a checksum, which catches damage that would still add up, such as wax that has moved.
import bytes { Anywhere, Bytes }
import crc

pub data Sealed is Bytes { contents: List<u8>, checksum: u32 }

pub spec fn is_sealed<T: Bytes<Anywhere>>(sealed: Sealed, value: T) -> Bool {
  sealed.checksum == crc.crc32(0, sealed.contents) and bytes.spells(sealed.contents, value)
}

pub fn seal<T: Bytes<Anywhere>>(value: T) -> Sealed {
  claim if bytes.is_lossless<T>() { is_sealed(result, value) }

  contents = bytes.encode(value)
  Sealed { checksum: crc.crc32(0, contents), contents }
}

pub fn unseal<T: Bytes<Anywhere> + Owned>(sealed: Sealed) -> T? {
  claim every value: T {
    if bytes.is_lossless<T>() and is_sealed(sealed, value) { bytes.is_copy(result, value) }
  }

  if crc.crc32(0, sealed.contents) != sealed.checksum { return none }
  bytes.try_decode<T>(sealed.contents)
}

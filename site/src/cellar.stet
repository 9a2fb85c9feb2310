// The browser's storage, which has a file for each bottle and one for the ledger. A file is
// replaced whole or not at all, so a write that's refused leaves the last good copy.
import bytes { Bytes }
import codec
import ./parcel { Parcel }
import ./sealed { Sealed, seal, unseal }
import ./shelf { Trouble }

const bottle_prefix = "bottle/"
const ledger_key = "ledger"

// `named` is the highest number that any bottle has had.
pub data Ledger is Bytes { named: Size = 0, on_table: Size? = none }

// The numbers of the bottles, and the ledger. It's none if the browser won't say.
pub fn contents() -> (List<Size>, Ledger)? {
  files = try await Storage.files(bottle_prefix)
  numbers = files.filter_map(((key, _)) => Size.of(try key[bottle_prefix.size..].to_int()))
  match await Storage.get_file(ledger_key) {
    :found(file) => {
      stored = await Files.read_bytes(file) else try spare_copy_in(file)
      (numbers, ledger_in(stored) else Ledger {})
    }
    :missing => (numbers, Ledger {})
    :failed(_) => none
  }
}

fn ledger_in(stored: [u8]) -> Ledger? { unseal<Ledger>(try bytes.try_decode<Sealed>(stored)) }

// The file's name is a spare copy, so that a bottle can be named while no bytes can be read.
pub fn write_ledger(ledger: Ledger) -> Bool {
  stored = bytes.encode(seal(ledger))
  await Storage.set_file(ledger_key, file_of(stored, name: codec.hex(stored)))
}

// A ledger from an earlier version of the page has none.
fn spare_copy_in(file: File) -> List<u8>? {
  name = Files.name(file)
  if name.is_empty() { none } else { codec.from_hex(name) }
}

fn file_of(contents: [u8], name: Str = "") -> File {
  Files.from_bytes(name, "application/octet-stream", contents)
}

pub type Reading = found(List<u8>) | trouble(Trouble)

// A bottle that's gone counts as damaged. But a read that has failed says nothing about the bottle,
// and a later one may work.
pub fn read_bottle(number: Size) -> Reading {
  match await Storage.get_file("{bottle_prefix}{number}") {
    :found(file) => :found(await Files.read_bytes(file) else return :trouble(:unread))
    :missing => :trouble(:damaged)
    :failed(_) => :trouble(:unread)
  }
}

pub fn write_bottle(number: Size, packed: Parcel) -> Bool {
  await Storage.set_file("{bottle_prefix}{number}", file_of(packed.to_bytes()))
}

pub fn erase_bottle(number: Size) -> Bool {
  await Storage.set_file("{bottle_prefix}{number}", none)
}

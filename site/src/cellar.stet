// The browser's storage, which has a file for each bottle and one for the ledger. A file is
// replaced whole or not at all, so a write that's refused leaves the last good copy.
import bytes { Bytes }
import ./parcel { Parcel }
import ./sealed { Sealed, seal, unseal }

const bottle_prefix = "bottle/"
const ledger_key = "ledger"

// `named` is the highest number that any bottle has had.
pub data Ledger is Bytes { named: Size = 0, on_table: Size? = none }

// The numbers of the bottles, and the ledger. It's none if the browser won't say.
pub fn contents() -> (List<Size>, Ledger)? {
  files = try await Storage.files(bottle_prefix)
  numbers = files.filter_map(((key, _)) => Size.of(try key[bottle_prefix.size..].to_int()))
  match await Storage.get_file(ledger_key) {
    :found(file) => (numbers, await ledger_in(file) else Ledger {})
    :missing => (numbers, Ledger {})
    :failed(_) => none
  }
}

fn ledger_in(file: File) -> Ledger? {
  stored = try await Files.read_bytes(file)
  unseal<Ledger>(try bytes.try_decode<Sealed>(stored))
}

pub fn write_ledger(ledger: Ledger) -> Bool {
  await Storage.set_file(ledger_key, file_of(bytes.encode(seal(ledger))))
}

fn file_of(contents: [u8]) -> File { Files.from_bytes("", "application/octet-stream", contents) }

pub fn read_bottle(number: Size) -> List<u8>? {
  :found(file) = await Storage.get_file("{bottle_prefix}{number}") else return none
  await Files.read_bytes(file)
}

pub fn write_bottle(number: Size, packed: Parcel) -> Bool {
  await Storage.set_file("{bottle_prefix}{number}", file_of(packed.to_bytes()))
}

pub fn erase_bottle(number: Size) -> Bool {
  await Storage.set_file("{bottle_prefix}{number}", none)
}

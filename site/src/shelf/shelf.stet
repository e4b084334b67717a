// The maps that are kept in this browser. Each is one stored file, which is written just once.
import browser
import bytes { Bytes }
import page

import ../files/map_file
import ../files/saving { as_file }
import ../river/era { Year }

pub const capacity = 12

// A key goes on with the map's number, and then an id that no other map ever has.
pub const prefix = "shelf/"

// A map's file, and a small picture of its poster.
pub data Parcel { map: List<u8>, picture: List<u8>? }
Parcel is Bytes

pub data Kept { map: List<u8>, river: Text, year: Year, picture: File? }

// `kept` is none if it can't be read.
pub data Item { key place: Text, kept: Kept? }

pub type Outcome = kept | already_there | full | no_storage

// The newest comes first. It's none if the browser refuses.
pub fn items() -> List<Item>? {
  var found = List<Item>()
  for (place, file) in try await Storage.files(prefix) {
    found.push(Item { place, kept: await unwrap(file) })
  }

  found.sorted_by(item => -number_of(item.place))
}

fn unwrap(file: File) -> Kept? {
  parcel = try bytes.try_decode<Parcel>(try await Files.read_bytes(file))
  saved = map_file.read(parcel.map) catch _ { return none }
  picture = parcel.picture.map(jpeg => Files.from_bytes("poster.jpg", "image/jpeg", jpeg))
  Kept { map: parcel.map, river: saved.look.river_name(), year: saved.year, picture }
}

fn number_of(place: Str) -> Int {
  (digits, _) = place.strip_prefix(prefix)?.cut(' ') else return 0
  digits.to_int() else 0
}

// Tabs take turns, so that two can't both take the last place. A page that isn't served securely
// has no locks.
pub fn keep(parcel: Parcel, tell: fn(Outcome)) {
  if not navigator.supports("locks") { return tell(await add(parcel)) }
  _ = await navigator.locks.request(prefix, _ => tell(await add(parcel))) catch _ {
    tell(:no_storage)
  }
}

fn add(parcel: Parcel) -> Outcome {
  claim if result == :kept { Storage.set_file returned true }

  // It removes nothing, and it writes under a new id, so it replaces nothing.
  claim before Storage.set_file(place, file) {
    file is not none and any page.uuid() returned id { place.ends_with(id) }
  }

  claim before Storage.set_file(_, _) {
    any items() returned some(listed) {
      listed.size < 12 and every item in listed { item.kept?.map != parcel.map }
    }
  }

  there = await items() else return :no_storage
  if there.any(item => item.kept?.map == parcel.map) { return :already_there }
  if there.size >= capacity { return :full }
  number = 1 + (there.map(item => number_of(item.place)).max() else 0)
  file = as_file("parcel", bytes.encode(parcel))
  if await Storage.set_file("{prefix}{number} {page.uuid()}", file) { :kept } else { :no_storage }
}

// Returns false if the browser refuses.
pub fn remove(place: Str) -> Bool { await Storage.set_file(place, none) }

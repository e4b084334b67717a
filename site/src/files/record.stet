// A map as it's written down.
//
// The springs always do the same thing to the same river, so a record doesn't hold the rivers. It
// holds what was done to them, and a fingerprint of each, to tell whether it has come back the
// same.
import bytes { Bytes }
import crc

import ../geometry/point { Point }
import ../poster/look { Look }
import ../river/era { Year, first_year, last_year }
import ../river/river { River }
import ../river/rock { Rock, Site }
import ../river/survey { Survey }

part proofs/record

// One year. `rock_changes` says how its rock differs from the year before's.
pub data Entry { rock_changes: List<u16>, fingerprint: u32 }

// There's an entry for each recorded year, and `year` is the one that's shown.
pub data Record { soil: u64, line: List<Point>, entries: List<Entry>, year: Year, look: Look }
  where year - first_year < entries.size <= last_year - first_year + 1

pub Record is Bytes

pub fn entry_for(survey: Survey, year: Year) -> Entry {
  require year <= survey.latest_year()
  claim result.tells(
    survey.recorded().get(year - first_year - 1),
    survey.recorded()[year - first_year],
  )

  entry_after(year_before(survey, year), survey.river_in(year))
}

fn year_before(survey: Survey, year: Year) -> Frozen<River>? {
  if year == first_year { none } else { survey.river_in(year - 1) }
}

fn entry_after(last: Frozen<River>?, river: River) -> Entry {
  claim result.tells(last, river)

  Entry {
    rock_changes: river.rock.changes_from(last?.rock else Frozen.of(Rock())),
    fingerprint: fingerprint(river, last?.lakes.size else 0),
  }
}

// Lakes never change, so those of the earlier years are left out.
fn fingerprint(river: River, old_lakes: Size) -> u32 {
  var written = List<u8>()
  put_points(edit written, river.points)
  for lake in river.lakes[old_lakes..] { put_points(edit written, lake.points) }
  for label in river.labels { put_points(edit written, [label.anchor, label.middle]) }
  crc.crc32(0, written)
}

fn put_points(edit written: List<u8>, points: [Point]) {
  written.put_le32(u32(points.size))
  for point in points {
    written.put_le32(u32(point.x))
    written.put_le32(u32(point.y))
  }
}

data Note { last: Frozen<River>?, river: Frozen<River>, entry: Entry }

// A map is written down again and again as it plays. This keeps its entries from one time to the
// next, so that only the years that have changed take any time.
pub type Recorder { notes: List<Note> = [] }
  claim every note in @notes { note.entry.tells(note.last, note.river) }

pub fn Recorder.new() -> Recorder { Recorder {} }

pub fn Recorder.record(edit self, survey: Survey, look: Look) -> Record {
  claim result.is_of(survey) and result.look == look

  var notes = List<Note>()
  for year in first_year..=survey.latest_year() {
    invariant notes.size == year - first_year
    invariant every i, done in notes {
      done.river == survey.recorded()[i] and done.last == survey.recorded().get(i - 1)
    }

    (last, river) = (year_before(survey, year), survey.river_in(year))
    entry = if @notes.get(year - first_year) is some(note)
        and note.last == last
        and note.river == river {
      note.entry
    } else {
      entry_after(last, river)
    }

    notes.push(Note { last, river, entry })
  }

  @notes = notes
  entries = @notes.map(note => note.entry)
  Record { soil: survey.soil, line: survey.line.value, entries, year: survey.year, look }
}

import ../geometry/point { Point }
import ../poster/look { Look }
import ../river/sample
import ../river/survey { Survey }
import ../testing/maps { file_of, played, record_of }
import ../testing/shapes { sites_around }

// It has the largest soil, and some rock.
fn small_survey() -> Survey {
  var survey = sample.survey(u64.max_value())
  survey.lay_rock(sites_around(Point { x: 5000, y: 55_000 }, 1500))
  played(survey, 1410)
}

test "a file reads back as it was written" (look: Look) {
  map = record_of(small_survey(), look: look)
  expect read(write(map)) == map
}

test "a file with any one byte changed, or cut short anywhere, or with more after it, is refused" {
  file = file_of(small_survey())
  for at in 0..file.size {
    refusal = if at < heading.size { Refusal.not_a_map } else { Refusal.damaged }
    for flip in [u8(1), 128, 255] {
      var changed = copy file
      changed[at] ^= flip
      expect refusal_of(changed) == refusal
    }

    expect refusal_of(file[..at]) == refusal
  }

  expect read(file + file) fails Refusal.damaged
}

fn refusal_of(file: [u8]) -> Refusal? {
  _ = read(file) catch refusal { return refusal }
  none
}

// Changes some of a file's bytes, and mends its checksum as a forger would.
fn forged(file: [u8], from: [u8], to: [u8]) -> List<u8> {
  var changed = file[..file.size - 4].replace(from, to)
  changed.put_le32(crc.crc32(0, changed))
  changed
}

test "a name that its field couldn't hold is refused, even with the right checksum" {
  file = file_of(small_survey(), look: Look { river: "Ж".repeat(24) })
  expect read(forged(file, "Ж", "é")).look.river == "é".repeat(24)
  expect read(forged(file, "Ж", "ab")) fails Refusal.damaged
  expect read(forged(file, "Ostmere", "Ost\nere")) fails Refusal.damaged
}

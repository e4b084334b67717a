import ../testing/maps { played }
import ../testing/shapes { line_through }
import ./sample

// The north is on this border's left.
const border = [(0, 30_000), (100_000, 30_000)]

// A river that follows the border, but for these corners, which are in kilometers.
fn stranded_by(corners: [(Int, Int)]) -> List<(Bank, Text)> {
  river = line_through([border[0]] + corners.map(((x, y)) => (x * 1000, y * 1000)) + [border[1]])
  scraps(line_through(border), river).map(scrap => (scrap.owner, scrap.area.to_fixed(1)))
}

test "a river that keeps to the border strands nothing" {
  expect stranded_by([]) == []
  expect tally([], :left).summary() == "none"
}

test "a bend to the north strands the north's land, and one to the south the south's" {
  expect stranded_by([(10, 30), (10, 20), (30, 20), (30, 35), (34, 35), (34, 30)])
    == [(:left, "200.0"), (:right, "20.0")]
  expect stranded_by([(10, 30), (20, 20), (30, 30)]) == [(:left, "100.0")]
}

fn lobes(dip: Int) -> List<(Int, Int)> {
  [(10, 30), (10, 20), (14, 20), (14, dip), (18, dip), (18, 20), (20, 20), (20, 30)]
}

test "two lobes that meet are one scrap, and two that don't are two" {
  expect stranded_by(lobes(28)) == [(:left, "68.0")]
  expect stranded_by(lobes(30)) == [(:left, "40.0"), (:left, "20.0")]
}

test "a sliver isn't counted" {
  river = line_through([border[0], (10_000, 30_000), (12_000, 30_400), (14_000, 30_000), border[1]])
  expect scraps(line_through(border), river) == []
}

test "a tally adds up one country's scraps" {
  all = [
    Scrap { owner: :left, area: 2.4 },
    Scrap { owner: :right, area: 9.0 },
    Scrap { owner: :left, area: 3.4 },
  ]
  expect Bank.all.map(owner => tally(all, owner).summary())
    == ["6 km² in 2 scraps", "9 km² in 1 scrap"]
}

test "what the two countries have stranded differs by just what one bank has grown" {
  survey = played(sample.survey(u64(each(1, 2, 3))), 1800)
  river = survey.river().points
  all = scraps(survey.border(), river)
  growth =
    6000.0 * (banks.share_of_map(river, :right) - banks.share_of_map(survey.border(), :right))
  expect (tally(all, :left).area - tally(all, :right).area).is_near(growth, 3.0)
}

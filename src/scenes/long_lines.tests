// Lines that are too long to read at once. test/zeros.py measures the memory that they take.
import server/scenarios
import ../main { clean_summary, expect_run, part_size }
import ../samples { file_of, slim_top_pair, top_pair }

with scenarios

test "a line that's read in parts is copied as it is, whatever its length and ending" {
  line_break = each("\n", "\r\n")
  size = each(part_size, 2 * part_size) + each(-1..4)
  long = "\n#{"x".repeat(size - 2)}y"
  input = file_of([top_pair + long]).replace("\n", line_break)
  expect_run("", input, 0, file_of([slim_top_pair + long]), clean_summary)
}

test "a long stretch of zeros is copied whole if it's before the end of <init>" {
  place = each("<init>", "2212 2212", "</init>")
  damaged = "\0".repeat(3 * part_size) + place
  input = file_of([top_pair]).replace(place, damaged)
  expect_run("", input, 1, file_of([slim_top_pair]).replace(place, damaged), "has zero bytes")
}

// The text after a file's closing tag.
import server/scenarios { CommandResult, run_command }
import ../main { clean_summary, expect_run, result_of, with_tool }
import ../samples { file_end, file_of, slim_top_pair, tagged, top_pair }

with scenarios

const dropped_summary = "{clean_summary}text after the closing tag was dropped\n"

test "stray text after the closing tag is dropped and reported" {
  stray = each("Killed\n", "\0\0\0\0", "Killed\n# later\n\0\0\0\0")
  stdout = "{file_of([slim_top_pair])}# seeds 11 12\n"
  expect result_of("", "{file_of([top_pair])}# seeds 11 12\n{stray}")
    == CommandResult { exit_code: 1, stdout, stderr: dropped_summary }
}

test "an event after the closing tag gets the file refused, even behind stray text" {
  expect_run("--check", "{file_of([top_pair])}Killed\n{tagged(top_pair)}", 2, "")
}

test "a # line may still mention <event> if it shows that a comment was stray text" {
  input = "{file_of([top_pair])}<!--\n# --> one <event> at a time\n"
  expect result_of("", input)
    == CommandResult { exit_code: 1, stdout: file_of([slim_top_pair]), stderr: dropped_summary }
}

test "a line that ends a comment with <!--> and then goes on doesn't open another" {
  input = "{file_of([top_pair])}<!--\n<!--> one <event> at a time -->\n"
  expect_run("--check", input, 2, "", "there's more after </LesHouchesEvents>")
}

// What may follow the closing tag, each on lines of its own.
table Trailer      | is_stray: Bool | text: Str {
  blank            | false          | " "
  hash_comment     | false          | "# one <event> at a time"
  ends_in_file_end | false          | "# that was </LesHouchesEvents>"
  comment          | false          | "<!-- a --> <!-- <event> and </event> -->"
  comment_of_lines | false          | "<!--\n each <event> has\n\n# a seed\n-->"
  message          | true           | "Killed"
  zeros            | true           | "\0\0\0"
  zeroed_comment   | true           | "# a\0b"
  torn_comment     | true           | "<!-- seed\n\0"
  after_comment    | true           | "<!-- a -->Killed"
  between_comments | true           | "<!-- a --> Killed <!-- b -->"
  particle         | true           | "21 1 1 2 0 0 0 0 10 10 0 0 9"
  event_end        | true           | "</event> # a"
  file_end         | true           | "</LesHouchesEvents>"
  other_tags       | true           | "<events> <eventgroup> <eve"
  file_mention     | true           | "no <LesHouchesEvents> was found"
}

type Trailers = List<Trailer> where it.size <= 5

fn text_of(trailers: [Trailer]) -> Text { trailers.map(trailer => "{trailer.text}\n").join("") }

test "whatever follows the closing tag, the events are written and what's dropped is reported" (
  trailers: Trailers,
) {
  copied = trailers[..trailers.find_where(trailer => trailer.is_stray) else trailers.size]
  is_dropped = copied.size < trailers.size
  expected = CommandResult {
    exit_code: Int(is_dropped),
    stdout: file_of([slim_top_pair]) + text_of(copied),
    stderr: if is_dropped { dropped_summary } else { clean_summary },
  }

  expect result_of("", file_of([top_pair]) + text_of(trailers)) == expected
}

test "nothing after the closing tag hides an event or another file" (trailers: Trailers) {
  with_tool(() => {
    for torn in ["", "Killed", "\0\0", "<!-- a\n"] {
      for start in [
        "<event>", "<event n='1'>\0\0", "<event> 8 1", "<event\nn='1'>", "<LesHouchesEvents>",
      ] {
        input = "{file_of([top_pair])}{text_of(trailers)}{torn}{start}\n"
        expect run_command("--check", input: input).exit_code == 2
      }
    }
  })
}

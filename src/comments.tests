import ./extra_lines { is_cut_short }
import ./framing/enclosure { Enclosure }
import ./samples { lines_of }

test ending_of {
  " <!-- a --> <!----> ", false    => :closed
  "<!-- a --><!-- b", false        => :open
  "<!-->", false                   => :open
  "a <!-- b", true                 => :open
  "a --> <!-- b -->", true         => :closed
  "a -->", false                   => :text(0)
  "<!-- a --> b <!-- c -->", false => :text(11)
}

// Whether the line leaves a comment open between events, in the preamble and in an event.
fn leaves_open(line: Str) -> [Bool; 3] {
  [
    ending_of(line, is_open: false) == :open,
    Enclosure.nothing.after(line) == :comment,
    is_cut_short(lines_of(line)),
  ]
}

test leaves_open {
  "<!-- a"            => [true, true, true]
  "<!-- a <!-- b -->" => [false, false, false]
  "<!-->"             => [true, false, false]
  "<!--->"            => [true, false, false]
  "a <!--"            => [false, true, true]
  " # <!--"           => [false, true, false]
  "<a b='<!--'/>"     => [false, true, false]
  "<![CDATA[<!--]]>"  => [false, true, false]
  "<header> <!--"     => [false, false, true]
}

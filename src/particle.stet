// One particle line of a Les Houches event. It has thirteen columns:
//
//   type status first-parent last-parent color anticolor px py pz energy mass lifetime spin
import ./ancestry { Span, nobody }
import ./numbers { parse_real }

pub type Role = beam | incoming | intermediate | final

table role_of(status: Int) -> Role? {
  -9           => :beam
  -1           => :incoming
  1            => :final
  -2 or 2 or 3 => :intermediate
  else         => none
}

pub type Particle {
  pub readonly type_code: Int,  // The Particle Data Group's number, negative for an antiparticle.
  pub readonly role: Role,
  pub readonly momentum: [F64; 4],  // px, py, pz and energy.
  // The line's text, in parts. Each reference to a parent includes the spaces before it.
  pub readonly before_parents: [u8],
  pub readonly first_parent: Reference,
  pub readonly last_parent: Reference,
  pub readonly after_parents: [u8],
}

// A line number within the event, from 1, or 0 for none.
pub data Reference { number: Int, text: [u8] }

const spaces = ascii_set(" \t")
const not_spaces = ascii_set_where(c => c != ' ' and c != '\t')

// Returns the column that starts at `at`, with the spaces before it, and moves past it.
fn next_column(line: [u8], edit at: Int) -> [u8] {
  from line
  require 0 <= at <= line.size

  start = at
  at = line.skip(line.skip(at, spaces), not_spaces)
  line[start..at]
}

fn next_integer(line: [u8], edit at: Int) -> Int? {
  require 0 <= at <= line.size

  next_column(line, edit at).trim_start().to_int()
}

fn next_real(line: [u8], edit at: Int) -> F64? {
  require 0 <= at <= line.size

  parse_real(next_column(line, edit at).trim_start())
}

fn next_reference(line: [u8], edit at: Int) -> Reference? {
  from line
  require 0 <= at <= line.size

  text = next_column(line, edit at)
  Reference { number: try text.trim_start().to_int(), text }
}

// Returns none unless the line has exactly thirteen numbers, and a status from the standard.
pub fn Particle.parse(line: [u8]) -> Particle? {
  var at = 0
  type_code = try next_integer(line, edit at)
  role = try role_of(try next_integer(line, edit at))
  before_parents = line[..at]
  first_parent = try next_reference(line, edit at)
  last_parent = try next_reference(line, edit at)
  after_parents = line[at..]

  for _color in 0..2 { _ = try next_integer(line, edit at) }
  var momentum = [0.0; 4]
  for axis in 0..4 { momentum[axis] = try next_real(line, edit at) }
  for _mass_lifetime_or_spin in 0..3 { _ = try next_real(line, edit at) }
  if line.skip(at, spaces) != line.size { return none }

  Particle { type_code, role, momentum, before_parents, first_parent, last_parent, after_parents }
}

// Returns none if the references aren't a range of lines in an event of `count` particles. A single
// parent may be written as `3 3` or as `3 0`.
pub fn Particle.parents(self, count: Size) -> Span? {
  first = @first_parent.number
  last = if @last_parent.number == 0 { first } else { @last_parent.number }
  if first == 0 and last == 0 { return nobody }
  if not (1 <= first <= last <= count) { return none }
  Span { start: first - 1, end: last }
}

// Appends the particle's line, with these parents in place of its own.
pub fn Particle.write(self, parents: Span, edit output: List<u8>) {
  first = if parents.is_empty() { 0 } else { parents.start + 1 }
  omits_last = parents.is_empty() or (parents.size() == 1 and @last_parent.number == 0)
  output.extend(@before_parents)
  output.extend(@first_parent.changed_to(first))
  output.extend(@last_parent.changed_to(if omits_last { 0 } else { parents.end }))
  output.extend(@after_parents)
  output.push('\n')
}

// The column keeps its width if the number fits, so that the lines stay aligned.
fn Reference.changed_to(self, number: Size) -> List<u8> {
  if number == @number { return copy @text }
  " {number}".pad_start(@text.size).into_bytes()
}

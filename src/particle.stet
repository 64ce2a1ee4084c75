// One particle line of a Les Houches event. It has thirteen columns:
//
//   type status first-parent last-parent color anticolor px py pz energy mass lifetime spin
part proofs/particle

import ./ancestry { Span, nobody }
import ./columns { Columns, Field }
import ./layout { column, differs_only_in, end_of_columns, has_columns, integer_in }
import ./numbers { parse_real }

// These are in the order in which --sort writes them.
pub type Role = beam | incoming | intermediate | final

table role_of(status: Int) -> Role? {
  -9           => :beam
  -1           => :incoming
  1            => :final
  -2 or 2 or 3 => :intermediate
  else         => none
}

pub type Particle {
  pub readonly type_code: Int,  // The Particle Data Group's number, negative for an antiparticle.
  pub readonly role: Role,
  pub readonly momentum: [F64; 4],  // px, py, pz and energy.
  // The line's text, in parts. A parent is a line number within the event, from 1, or 0 for none.
  pub readonly before_parents: [u8],
  pub readonly first_parent: Field,
  pub readonly last_parent: Field,
  pub readonly after_parents: [u8],
}

pub spec fn Particle.line(self) -> [u8] {
  @before_parents + @first_parent.text + @last_parent.text + @after_parents
}

// Each field is what its own column of the line says.
pub spec fn Particle.is_read_from(self, line: [u8]) -> Bool {
  opaque

  @line() == line
    and line.size <= Size.max_items()
    and @before_parents.size == end_of_columns(line, 2)
    and @before_parents.size + @first_parent.text.size == end_of_columns(line, 3)
    and line.size - @after_parents.size == end_of_columns(line, 4)
    and integer_in(line, 0) == @type_code
    and integer_in(line, 1) is some(status)
    and @role.has_status(status)
    and integer_in(line, 2) == @first_parent.number
    and integer_in(line, 3) == @last_parent.number
    and (every axis in 0..4 {
      identical(parse_real(column(line, 6 + axis)), @momentum[axis])
    })
    and has_columns(line, 13)
}

pub spec fn Role.has_status(self, status: Int) -> Bool {
  match self {
    :beam => status == -9
    :incoming => status == -1
    :final => status == 1
    :intermediate => status == -2 or status == 2 or status == 3
  }
}

// Returns none unless the line has exactly thirteen numbers, and a status from the standard.
pub fn Particle.parse(line: [u8]) -> Particle? {
  claim if result is some(particle) { particle.is_read_from(line) }

  var columns = Columns(line)
  type_code = try columns.integer()
  role = try role_of(try columns.integer())
  before_parents = line[..columns.at]
  first_parent = try columns.field()
  last_parent = try columns.field()
  after_parents = line[columns.at..]

  for color in 0..2 {
    invariant columns.is_before(4 + color)

    _ = try columns.integer()
  }

  var momentum = [0.0; 4]
  for axis in 0..4 {
    invariant columns.is_before(6 + axis)
    invariant every done in 0..axis {
      identical(parse_real(column(line, 6 + done)), momentum[done])
    }

    momentum[axis] = try columns.real()
  }

  for mass_lifetime_or_spin in 0..3 {
    invariant columns.is_before(10 + mass_lifetime_or_spin)

    _ = try columns.real()
  }

  if not columns.is_finished() { return none }

  Particle { type_code, role, momentum, before_parents, first_parent, last_parent, after_parents }
}

// Whether the particle's two references mean these parents.
pub spec fn Particle.names(self, parents: Span) -> Bool {
  are_references_to(@first_parent.number, @last_parent.number, parents)
}

spec fn are_references_to(first: Int, last: Int, parents: Span) -> Bool {
  if parents.start == parents.end { return first == 0 and last == 0 }
  first == parents.start + 1 and (last == parents.end or (last == 0 and first == parents.end))
}

// Returns none if the references aren't a range of lines in an event of `count` particles. A single
// parent may be written as `3 3` or as `3 0`.
pub fn Particle.parents(self, count: Size) -> Span? {
  claim if result is some(span) { span.end <= count and @names(span) }
  claim every span: Span {
    if span.end <= count and @names(span) { result is not none }
  }

  first = @first_parent.number
  last = if @last_parent.number == 0 { first } else { @last_parent.number }
  if first == 0 and last == 0 { return nobody }
  if not (1 <= first <= last <= count) { return none }
  Span { start: first - 1, end: last }
}

// `written` is the particle's line, with nothing changed but its two references, which read as
// these parents.
pub spec fn Particle.is_rewritten_as(self, written: [u8], parents: Span) -> Bool {
  opaque

  differs_only_in(written, @line(), 2, 4)
    and integer_in(written, 2) is some(first)
    and integer_in(written, 3) is some(last)
    and are_references_to(first, last, parents)
}

// Appends the particle's line, with these parents in place of its own.
pub fn Particle.write(self, parents: Span, edit output: List<u8>) {
  // The text on both sides of the references is copied as it is.
  claim (old output + @before_parents).is_prefix_of(output)
  claim appears_at(output, @after_parents + "\n", output.size - @after_parents.size - 1)

  claim output.size > old output.size
    and output == old output + output[old output.size..output.size - 1] + "\n"
  claim if @is_read_from(@line()) {
    @is_rewritten_as(output[old output.size..output.size - 1], parents)
  }

  first = if parents.is_empty() { 0 } else { parents.start + 1 }
  omits_last = parents.is_empty() or (parents.size() == 1 and @last_parent.number == 0)
  last = if omits_last { 0 } else { parents.end }
  first_text = @first_parent.changed_to(first)
  last_text = @last_parent.changed_to(last)
  output.extend(@before_parents)
  output.extend(first_text)
  output.extend(last_text)
  output.extend(@after_parents)
  output.push('\n')
  spec written = @before_parents + first_text + last_text + @after_parents
  proof if @is_read_from(@line()) {
    references_read_back(self, written, first_text, first, last_text, last)
  }
}

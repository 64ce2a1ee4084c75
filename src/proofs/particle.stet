// Why a particle's new references read back, and leave the rest of its line alone.
part of particle

// The text is a column that holds this number, and starts with the same blank as the field does.
spec fn can_replace(text: [u8], number: Int, field: Field) -> Bool {
  layout.spells(text, number)
    and text.size > 0
    and field.text.size > 0
    and text[0] == field.text[0]
    and layout.blanks.has(text[0])
    and (field.text.has('\n') or not text.has('\n'))
}

proof fn references_read_back(
  particle: Particle,
  written: [u8],
  first_text: [u8],
  first: Int,
  last_text: [u8],
  last: Int,
) {
  require particle.is_read_from(particle.line())
  require can_replace(first_text, first, particle.first_parent),
    can_replace(last_text, last, particle.last_parent)
  require written == particle.before_parents + first_text + last_text + particle.after_parents
  claim differs_only_in(written, particle.line(), 2, 4)
  claim integer_in(written, 2) == first, integer_in(written, 3) == last

  before = particle.before_parents
  after = particle.after_parents
  prove end_of_columns(particle.line(), 4) == particle.line().size - after.size
  layout.same_start_same_columns(particle.line(), written, 2, before.size + 1)
  layout.reads_in_place(written, 2, before, first_text, last_text + after, first)
  layout.reads_in_place(written, 3, before + first_text, last_text, after, last)
}

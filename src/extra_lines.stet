// What's known about an event's extra lines, which are the tags and comments after its particles.
import ./comments
import ./joining { joined, text_of }
import ./layout
import ./markup { Markup }
import ./particle { Particle }

// Whether the line is a # line or starts with a tag, and so can't be even a damaged particle.
pub fn is_plainly_extra(line: [u8]) -> Bool {
  text = line.trim_start()
  text.starts_with("<") or comments.starts_with_hash(text)
}

// A script may have closed an event that a failed job left torn, and then only what's still open
// shows the tear.
pub fn is_cut_short(lines: [List<u8>]) -> Bool {
  var markup = Markup()
  for line in lines { markup.read(line) }
  markup.is_unfinished()
}

// Thirteen weights can read as a particle, so no line in a <weights> block counts.
pub fn has_particle(lines: [List<u8>]) -> Bool {
  // Few events have such a line, so this saves following the tags.
  if lines.all(line => Particle.parse(line) is none) { return false }

  var markup = Markup()
  for line in lines {
    if not markup.is_in_weights() and Particle.parse(line) is not none { return true }
    markup.read(line)
  }

  false
}

// Merging scales, shower scales and clustering histories name particles by their lines, each
// generator in its own way. After pruning or sorting they would silently describe the wrong ones.
const reference_prefixes: List<Text> = ["pt_clust_", "pt_start_", "scalup_", "<clus"]

// NOTES.md's list, written out again so that the code's can't lose a prefix unnoticed.
pub spec fn names_particle_lines(lines: [List<u8>]) -> Bool {
  text = joined(lines)
  text.contains("pt_clust_")
    or text.contains("pt_start_")
    or text.contains("scalup_")
    or text.contains("<clus")
    or sets_attribute(text, "pos")
    or sets_attribute(text, "emitter")
}

// The text has this name and then an =, with any spaces and line breaks that XML allows.
pub spec fn sets_attribute(text: [u8], name: [u8]) -> Bool {
  any at, byte in text {
    start = text[..at].skip_back(layout.whitespace) - name.size
    byte == '=' and appears_at(text, name, start) and (start == 0 or text[start - 1].is_space())
  }
}

pub fn refer_to_particles(lines: [List<u8>]) -> Bool {
  claim result == names_particle_lines(lines)

  text = text_of(lines)
  reference_prefixes.any(prefix => text.contains(prefix))
    or has_attribute(text, "pos")
    or has_attribute(text, "emitter")
}

fn has_attribute(text: [u8], name: [u8]) -> Bool {
  claim result == sets_attribute(text, name)

  if not text.contains(name) { return false }  // Most of it is weights, and this is quicker.
  for at, byte in text {
    if byte != '=' { continue }
    before = text[..at].trim_end().strip_suffix(name) else continue
    if before.is_empty() or before[before.size - 1].is_space() { return true }
  }

  false
}

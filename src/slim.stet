// Prunes a checked event, and writes what's left.
import ./ancestry { Pruned }
import ./event { Event }
import ./selection { Selection }

// What became of one event's particles.
pub data Outcome {
  particles_before: Size,
  particles_after: Size,
  kept_for_ancestry: Size,  // Unwanted particles that had to stay.
}

// Appends the lines that go between <event> and </event>.
pub fn slim(event: Event, selection: Selection, edit output: List<u8>) -> Outcome {
  wanted = event.particles.map(particle => selection.wants(particle.role, particle.type_code))
  pruned = event.family.prune(wanted)
  write(event, pruned, edit output)
  Outcome {
    particles_before: event.particles.size,
    particles_after: pruned.kept.size,
    kept_for_ancestry: pruned.kept.count(particle => not wanted[particle]),
  }
}

fn write(event: Event, pruned: Pruned, edit output: List<u8>) {
  event.header.write(pruned.kept.size, edit output)
  for at, particle in pruned.kept {
    event.particles[particle].write(pruned.parents[at], edit output)
  }

  for line in event.extra_lines {
    output.extend(line)
    output.push('\n')
  }
}

// Prunes a checked event, and writes what's left.
import ./ancestry { Pruned }
import ./event { Event }
import ./selection { Selection }

// What became of one event's particles.
pub data Outcome {
  particles_before: Size,
  particles_after: Size,
  kept_for_ancestry: Size,      // Unwanted particles that had to stay.
  is_left_whole: Bool = false,  // It wasn't pruned, since its extra lines refer to particles.
}

// Appends the lines that go between <event> and </event>.
pub fn slim(event: Event, selection: Selection, edit output: List<u8>) -> Outcome {
  // Whatever is written has every particle but the unwanted intermediate ones, and the same
  // descent.
  claim before write(written, pruned, _) {
    pruned.preserves(written.family.parents) and every at, particle in written.particles {
      if particle.role != :intermediate or selection.wants(particle.role, particle.type_code) {
        pruned.kept.has(at)
      }
    }
  }

  // The unwanted ones go, unless a tag or a particle with several parents may need them.
  claim before write(written, pruned, _) {
    names_particle_lines(written.extra_lines) or every at in pruned.kept {
      at < written.particles.size
        and (selection.wants(written.particles[at].role, written.particles[at].type_code)
          or ancestry.is_one_of_several(written.family.parents, at))
    }
  }

  // No tag is left naming the wrong particle.
  claim before write(written, pruned, _) {
    if names_particle_lines(written.extra_lines) {
      every at in 0..written.particles.size { pruned.kept.has(at) }
    }
  }

  selected = event.particles.map(particle => selection.wants(particle.role, particle.type_code))
  is_left_whole = selected.has(false) and tags_refer_to_particles(event)
  wanted = selected.map(is_selected => is_selected or is_left_whole)
  pruned = event.family.prune(wanted)
  write(event, pruned, edit output)
  Outcome {
    particles_before: event.particles.size,
    particles_after: pruned.kept.size,
    kept_for_ancestry: pruned.kept.count(particle => not wanted[particle]),
    is_left_whole,
  }
}

// Merging scales and clustering histories name particles by their lines, each generator in its own
// way. After pruning they would silently describe the wrong particles.
const reference_markers: List<Text> = ["pt_clust_", "pt_start_", "<clus", " pos=", " emitter="]

// NOTES.md's list, written out again so that the code's can't lose a marker unnoticed.
pub spec fn names_particle_lines(extra_lines: [List<u8>]) -> Bool {
  any line in extra_lines {
    line.contains("pt_clust_")
      or line.contains("pt_start_")
      or line.contains("<clus")
      or line.contains(" pos=")
      or line.contains(" emitter=")
  }
}

fn tags_refer_to_particles(event: Event) -> Bool {
  claim result == names_particle_lines(event.extra_lines)

  event.extra_lines.any(line => reference_markers.any(marker => line.contains(marker)))
}

fn write(event: Event, pruned: Pruned, edit output: List<u8>) {
  event.header.write(pruned.kept.size, edit output)
  for at, particle in pruned.kept {
    event.particles[particle].write(pruned.parents[at], edit output)
  }

  for line in event.extra_lines {
    output.extend(line)
    output.push('\n')
  }
}

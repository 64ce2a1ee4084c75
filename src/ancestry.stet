// Who descends from whom in one event. Particles are numbered from 0 here, and from 1 in a file.

// The consecutive particles `start..end`, which leaves out `end`. A file can name a particle's
// parents only in this form.
pub data Span { start: Size, end: Size } where start <= end

pub const nobody = Span { start: 0, end: 0 }

pub fn Span.size(self) -> Size { @end - @start }

pub fn Span.is_empty(self) -> Bool { @start == @end }

// Cuts the target's axis into sections that fit in a core's cache, and finds the spans of the
// source's axis that each needs. Omitted water is most of a typical frame, and is never read.
import parallel

pub data Span { start: Size, end: Size } where start <= end

pub fn Span.size(self) -> Size { @end - @start }

// The spans' atoms, one span after another.
pub spec fn atoms_in(spans: [Span]) -> [Int] {
  spans.flat_map(span => range_list(span.start, span.end))
}

// Some whole stretches of the target, their atoms, and the spans of source atoms that cover their
// origins. The spans are in rising order.
pub data Cut { stretches: Span, targets: Span, spans: List<Span> }

pub fn Cut.input_atoms(self) -> Size { @spans.sum(span => span.size()) }

// One section, which takes the source's axis as it is.
pub fn whole(stretch_sizes: [u32], source_atoms: Size) -> Cut {
  Cut {
    stretches: Span { start: 0, end: stretch_sizes.size },
    targets: Span { start: 0, end: stretch_sizes.sum(size => Int(size)) },
    spans: [Span { start: 0, end: source_atoms }],
  }
}

// A gap of up to `skip_atoms` is read, since that's quicker than another system call.
pub fn cut(
  source_of: [u32],
  stretch_sizes: [u32],
  section_atoms: Size,
  skip_atoms: Size,
) -> List<Cut> {
  var bounds = List<(Span, Span)>(), stretches = Span { start: 0, end: 0 }, targets = stretches
  for size in stretch_sizes {
    stretches.end += 1
    targets.end += size
    if targets.size() >= section_atoms or stretches.end == stretch_sizes.size {
      bounds.push((stretches, targets))
      (stretches.start, targets.start) = (stretches.end, targets.end)
    }
  }

  cuts = parallel.map(bounds, ((some_stretches, some_targets)) => Cut {
    stretches: some_stretches,
    targets: some_targets,
    spans: cover(source_of[some_targets.start..some_targets.end], skip_atoms),
  })

  // If the two orders are unrelated, every section would read most of the axis again.
  spans = merge(cuts.flat_map(section => section.spans), skip_atoms)
  single = Cut {
    stretches: Span { ..stretches, start: 0 },
    targets: Span { ..targets, start: 0 },
    spans,
  }

  cost = cuts.sum(section => section.cost(skip_atoms))
  if cost > 2 * single.cost(skip_atoms) { [single] } else { cuts }
}

// Starting a read takes about as long as reading `skip_atoms` atoms.
fn Cut.cost(self, skip_atoms: Size) -> Size { @input_atoms() + @spans.size * skip_atoms }

fn cover(origins: [u32], skip_atoms: Size) -> List<Span> {
  var spans = List<Span>(), start: Int = origins[0], end: Int = start + 1
  for origin in origins {
    if origin + 1 < start - skip_atoms or origin > end + skip_atoms {
      spans.push(Span { start, end })
      (start, end) = (origin, origin + 1)
    }

    (start, end) = (min(start, Int(origin)), max(end, Int(origin) + 1))
  }

  spans.push(Span { start, end })
  merge(spans, skip_atoms)
}

fn merge(take spans: List<Span>, skip_atoms: Size) -> List<Span> {
  var merged = List<Span>(), sorted = spans
  sorted.sort_by_int(span => span.start)
  for span in sorted {
    if edit merged.last() is some(last) and span.start - last.end <= skip_atoms {
      last.end = max(last.end, span.end)
    } else {
      merged.push(span)
    }
  }

  merged
}

// Where each of the section's origins is, once the spans have been read one after another.
pub fn Cut.positions_in_input(self, source_of: [u32]) -> List<u32> {
  var atoms_skipped = List<Size>(), atoms_read = 0
  for span in @spans {
    atoms_skipped.push(span.start - atoms_read)
    atoms_read += span.size()
  }

  var positions = copy source_of[@targets.start..@targets.end]
  var span = @spans[0], skipped = atoms_skipped[0]
  for edit origin in positions {
    if not (span.start <= origin < span.end) {
      index = @spans.partition_point(other => other.end <= origin)
      (span, skipped) = (@spans[index], atoms_skipped[index])
    }

    origin = u32(origin - skipped)
  }

  positions
}

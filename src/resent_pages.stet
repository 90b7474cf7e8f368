// Refuses a page that would have no effect, because a later batch counts in place of its own.
part of state

// ## Which stored batches count

spec fn State.has_line(self, batch: BatchKey, line: Line) -> Bool {
  any key: PageKey {
    (key.0, key.1, key.2) == batch and @pages.row(key) is some(page) and page.lines.has(line)
  }
}

spec fn State.has_shift(self, batch: BatchKey, shift: Shift) -> Bool {
  any line: Line { @has_line(batch, line) and line.shift == shift }
}

// They're in the same file, of the same kind and for the same client.
spec fn State.are_alike(self, one: BatchKey, other: BatchKey) -> Bool {
  one.0 == other.0
    and one.1 == other.1
    and @covers.row(one) is some(a)
    and @covers.row(other) is some(b)
    and a.cover.kind == b.cover.kind
    and a.cover.client == b.cover.client
}

spec fn State.arrival(self, batch: BatchKey) -> Int { @covers.row(batch)?.arrival else 0 }

spec fn State.is_resend_of(self, later: BatchKey, batch: BatchKey) -> Bool {
  @are_alike(later, batch)
    and @arrival(later) > @arrival(batch)
    and any line: Line { @has_line(batch, line) }
    and every line: Line {
      if @has_line(batch, line) { @has_shift(later, line.shift) }
    }
}

spec fn State.counts(self, batch: BatchKey) -> Bool {
  every later: BatchKey { not @is_resend_of(later, batch) }
}

// A batch that counts has all of these lines, and is this one or one like it.
spec fn State.counts_lines(self, batch: BatchKey, lines: [Line]) -> Bool {
  any counted: BatchKey {
    @counts(counted)
      and @are_alike(counted, batch)
      and every line in lines { @has_line(counted, line) }
  }
}

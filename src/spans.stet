// Stretches of the name space, and how to divide them. Names are ordered by their bytes.

// A boundary that falls between names, so that every name is on one side of it or the other.
pub type Cut = start | before(Text) | after(Text) | end

pub fn Cut.is_below(self, name: Str) -> Bool {
  match self {
    :start => true
    :before(at) => at <= name
    :after(at) => at < name
    :end => false
  }
}

pub fn Cut.is_at_most(self, other: Cut) -> Bool {
  match other {
    :start => self is :start
    :before(name) => @is_below(name)
    :after(name) => @is_below(name) or (self is :after(at) and at == name)
    :end => true
  }
}

// The names between two cuts. It's empty unless `from` is the lower one.
pub data Span { from: Cut, to: Cut }

pub fn Span.everything() -> Span {
  claim every name: Text { result.has(name) }

  Span { from: :start, to: :end }
}

pub fn Span.only(name: Str) -> Span {
  claim every other: Text { result.has(other) == (other == name) }

  Span.inclusive(name, name)
}

// An end that's none is open.
pub fn Span.inclusive(low: Str?, high: Str?) -> Span {
  claim every name: Text {
    result.has(name) == ((low else name) <= name and name <= (high else name))
  }

  Span {
    from: if low is some(name) { :before(name) } else { :start },
    to: if high is some(name) { :after(name) } else { :end },
  }
}

pub fn Span.has(self, name: Str) -> Bool { @from.is_below(name) and not @to.is_below(name) }

pub fn Span.is_empty(self) -> Bool {
  claim if result {
    every name: Text { not @has(name) }
  }

  @to.is_at_most(@from)
}

pub fn Span.covers(self, other: Span) -> Bool {
  claim if result {
    every name: Text {
      if other.has(name) { @has(name) }
    }
  }

  @from.is_at_most(other.from) and other.to.is_at_most(@to)
}

pub fn Span.is_apart_from(self, other: Span) -> Bool {
  claim if result {
    every name: Text { not (@has(name) and other.has(name)) }
  }

  @to.is_at_most(other.from) or other.to.is_at_most(@from)
}

pub fn Span.overlap(self, other: Span) -> Span {
  claim every name: Text { result.has(name) == (@has(name) and other.has(name)) }

  Span {
    from: if @from.is_at_most(other.from) { other.from } else { @from },
    to: if @to.is_at_most(other.to) { @to } else { other.to },
  }
}

pub fn Span.part_below(self, cut: Cut) -> Span {
  claim every name: Text { result.has(name) == (@has(name) and not cut.is_below(name)) }

  @overlap(Span { from: :start, to: cut })
}

pub fn Span.part_above(self, cut: Cut) -> Span {
  claim every name: Text { result.has(name) == (@has(name) and cut.is_below(name)) }

  @overlap(Span { from: cut, to: :end })
}

// Writes an interval such as `[ann, bob)`. A square bracket includes its name, and `*` is no limit.
pub fn Span.notation(self) -> Text {
  low = match @from {
    :before(name) => "[{name}"
    :after(name) => "({name}"
    :start | :end => "(*"
  }

  high = match @to {
    :before(name) => "{name})"
    :after(name) => "{name}]"
    :start | :end => "*)"
  }

  "{low}, {high}"
}

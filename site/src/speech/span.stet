// Time in the recording is counted in samples, so that a boundary is never rounded.
import json { Json }

pub const sample_rate = 16_000
pub const samples_per_ms = 16

// The samples from `start` up to, but not including, `end`.
pub data Span { start: Size, end: Size } where start <= end
pub Span is Json

pub fn Span.size(self) -> Size { @end - @start }

pub fn Span.middle(self) -> Size { @start + @size() / 2 }

pub fn Span.has(self, at: Int) -> Bool { @start <= at < @end }

pub fn Span.covers(self, other: Span) -> Bool { @start <= other.start and other.end <= @end }

pub fn Span.overlaps(self, other: Span) -> Bool { @start < other.end and other.start < @end }

pub fn Span.milliseconds(self) -> Size { @size() / samples_per_ms }

// The rules' claims and their code share these helpers, so this says what they mean.
pub proof fn helpers_count_samples(span: Span, other: Span, at: Int) {
  claim span.start + span.size() == span.end
  claim span.has(at) == (0 <= at - span.start < span.size())
  claim if other.size() > 0 {
    span.covers(other) == (span.has(other.start) and span.has(other.end - 1))
  }
}

pub fn seconds(samples: Int) -> F64 { F64(samples) / F64(sample_rate) }

pub fn time_text(at: Int) -> Text { "{seconds(at).to_fixed(2)} s" }

expect Span { start: 10, end: 20 }.has(10) and not Span { start: 10, end: 20 }.has(20)
expect not Span { start: 10, end: 20 }.overlaps(Span { start: 20, end: 30 })
expect Span { start: 160, end: 960 }.milliseconds() == 50

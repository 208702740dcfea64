// Times are whole seconds since 1970 on the house's own wall clock, so no time zone comes into it.

pub const minute = 60
pub const hour = 3600
pub const day = 86_400

// A stretch of time, which includes its start and leaves out its end.
pub data Span { start: Int, end: Int }

pub fn Span.seconds(self) -> Int { @end - @start }

pub fn Span.middle(self) -> Int { @start + @seconds() / 2 }

pub fn Span.has(self, at: Int) -> Bool { @start <= at < @end }

pub fn Span.overlaps(self, other: Span) -> Bool { @start < other.end and other.start < @end }

// The number of the day that a time falls on, as `time.Date` counts them.
pub fn day_of(at: Int) -> Int { at.floor_div(day) }

pub fn since_midnight(at: Int) -> Int { at.floor_mod(day) }

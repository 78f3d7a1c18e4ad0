// Remembers the last time that shops may have had to hold events back: the server's start, or an
// event that couldn't be saved. It's only kept in memory, since the disk may be what failed, and a
// restart begins a new wait anyway.

pub shared port Outages = OutageLog { note, latest }

// `ago` goes by the same clock as `at`. The store's can be ahead of that after it's set back.
pub data Outage { at: Moment, ago: Duration }

pub type OutageLog { noted_at: Moment }

// Call this when the server is ready for events.
pub fn OutageLog.new() -> OutageLog { OutageLog { noted_at: Clock.now() } }

pub fn OutageLog.note(edit self) { @noted_at = Clock.now() }

pub fn OutageLog.latest(self) -> Outage { Outage { at: @noted_at, ago: Clock.now() - @noted_at } }

// With no grace period there's no wait, even if the clock has been set back.
pub fn Outage.is_within(self, grace: Duration) -> Bool { grace > 0s and @ago < grace }

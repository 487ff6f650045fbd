// A level that changed at once would click, so changes are spread over 20 ms. At rates such as
// 11,025 Hz that isn't a whole number of frames, and its two uses round it in opposite ways.
import ./wav { Rate }

const per_second = 50

// The frames in 20 ms, from the lowest rate to the highest.
pub type Frames = Int where wav.min_rate / per_second <= it <= wav.max_rate / per_second

// An actor's position is looked up at least every 20 ms, so the time between looks is rounded down.
pub fn step_at(rate: Rate) -> Frames { rate / per_second }

// A track's fade takes at least 20 ms, so the shortest one is rounded up.
pub fn shortest_fade_at(rate: Rate) -> Frames { rate.ceil_div(per_second) }

expect step_at(48_000) == 960 and shortest_fade_at(48_000) == 960
expect step_at(11_025) == 220 and shortest_fade_at(11_025) == 221

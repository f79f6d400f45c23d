// Limits that several routes put on a request.
import server/http

pub type PageSize = Int where 1 <= it <= 1_000

// For routes that go through the whole library.
pub const whole_library = http.Options { time_limit: 5m, cpu: 60s, memory: 4 << 30 }

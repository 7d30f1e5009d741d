// Limits for the routes that need more than the server's usual ones.
import server/http

// A batch of readings, a table or a policy can be over the usual 64 KiB. The largest is 4,000 days
// of readings, which is about 700 KB if it's indented. test/largest_bodies.py sends each kind.
pub const large_body = http.Options { max_body: 1 << 20 }

// For a route that reads a zone's whole history. The largest zone takes 3 or 4 seconds.
pub const whole_history = http.Options { cpu: 20s }

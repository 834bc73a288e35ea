// What a caller is told when the server has no room for their post, withdrawal or check just now.
import error

pub fn busy() -> error.Error { error.with_retry_after(error.new(503, code: "busy"), 5s) }

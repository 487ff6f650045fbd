// Why a command stopped.
import io

// `mistakes` holds a finished report.
pub type Failure = mistakes(Text) | refused(Text) | not_written(Text)

pub fn Failure.of(error: io.Error) -> Failure { :not_written("{error}") }

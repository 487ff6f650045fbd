// Why a command stopped. `mistakes` holds a finished report.
pub type Failure = mistakes(Text) | refused(Text) | not_written(Text)

// Why a command gave up. Each case holds the message for the user, and has its own exit code.
pub type Failure = bad_input(Text) | write_failed(Text)

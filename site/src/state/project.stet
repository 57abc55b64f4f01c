// The recording that's being worked on.
import ../rules/sample { sample }

pub var edited = sample()

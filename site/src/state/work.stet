// The project that's being edited.
import ../sample

pub var project = sample.advice_line()

// Values that the tests of several modules use.
import ./records { Record }

pub fn record(line: Str) -> Record { records.parse(line) else panic("not a record") }

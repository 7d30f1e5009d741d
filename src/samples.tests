// Helpers that make sample data for tests.
import time { Date }

pub fn date(text: Str) -> Date { Date.parse(text) else panic("that isn't a date") }

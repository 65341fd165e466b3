// Reads the text that the browser has kept.
import json
import ./progress { Progress }

pub fn read_save(text: Str) -> Progress? { json.try_decode<Progress>(text) }

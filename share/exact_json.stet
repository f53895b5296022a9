// Reads JSON so that two different names never come out as one.
import json { Json }

// `json.decode` alone reads every half of a surrogate pair as U+FFFD.
pub fn decode<T: Json + Owned>(source: [u8]) -> T fails json.Error {
  if json.has_lone_surrogate(source) {
    fail json.Error {
      path: "",
      reason: "must be JSON in UTF-8, but has half a surrogate pair",
      cause: :not_json,
    }
  }

  json.decode<T>(source)
}

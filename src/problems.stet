// What can be wrong with a job's points, as its surveyors are told it.
import json { Json }
import time { Date }
import ./codes { CodeError }
import ./strings { Missing }

pub type Problem =
  | bad_code(BadCode)
  | unclosed_string(UnclosedString)

pub Problem is Json { tag = :member("kind") }

pub data BadCode { day: Date, point: Text, code: Text, error: CodeError }
pub data UnclosedString { day: Date, line: Text, missing: Missing, points: List<Text> }

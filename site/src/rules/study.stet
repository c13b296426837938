// A study is all that a person has entered or chosen. Everything else is worked out from it.
import json { Json }
import ./burn_in { Factory }
import ./curve { Curve }

// The records are kept as they were pasted, comments and all, so that they can be edited again.
pub data Study is Json {
  title: Text,
  records: Text,
  curve: Curve,
  factory: Factory,
  burn_in_hours: Size,
}

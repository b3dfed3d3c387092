// A case as it's saved.
import ../share/terms { Party, Topic }

pub data Case {
  caller: Party,
  opponent: Party,
  topic: Topic,
  recorded_by: Text,
  recorded_at: Moment,
}

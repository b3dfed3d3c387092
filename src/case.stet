// A case as it's saved.
import ../share/terms { Party, Phone, Question, Topic }

pub data Case {
  caller: Party,
  opponent: Party,
  topic: Topic,
  recorded_by: Text,
  recorded_at: Moment,
}

// What the caller said, and how to call them back. Whoever reads this has heard from their side.
pub data Inquiry { question: Question, phone: Phone }

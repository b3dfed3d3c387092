// Rows as they were saved while a case had exactly one opposing party, and how they're read today.
part of case

data CaseV1 {
  caller: Party,
  opponent: Party,
  caller_id: Text,
  opponent_id: Text,
  topic: Topic,
  recorded_by: Text,
  recorded_at: Moment,
  stage: Stage = :waiting,
  taken_by: List<Text> = [],
  handled_by: List<Text> = [],
  is_open_to_all: Bool = false,
} where caller_id != opponent_id

pub CaseV1 is store.Row

pub Case is store.Row {
  version = 2

  fn upgrade(take old: CaseV1) -> Case {
    Case {
      caller: old.caller,
      caller_id: old.caller_id,
      opposing: [Opposing { party: old.opponent, person: old.opponent_id }],
      topic: old.topic,
      recorded_by: old.recorded_by,
      recorded_at: old.recorded_at,
      stage: old.stage,
      taken_by: old.taken_by,
      handled_by: old.handled_by,
      is_open_to_all: old.is_open_to_all,
    }
  }
}

data MentionV1 { case_number: Int, side: Side }

pub MentionV1 is store.Row

pub Mention is store.Row {
  version = 2

  fn upgrade(take old: MentionV1) -> Mention {
    Mention {
      case_number: old.case_number,
      place: if old.side is :caller { caller_place } else { 1 },
    }
  }
}

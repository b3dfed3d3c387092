// What the page calls things, in the reader's language.
import messages { translate }
import ../../share/terms { Side, Topic }
import ../../src/roles { Role }

pub fn role_name(role: Role) -> Text {
  match role {
    :intake => translate("Intake worker")
    :adviser => translate("Adviser")
    :coordinator => translate("Coordinator")
  }
}

pub fn side_name(side: Side) -> Text {
  match side {
    :caller => translate("Caller")
    :opponent => translate("Opposing party")
  }
}

pub fn topic_name(topic: Topic) -> Text {
  match topic {
    :land => translate("Land")
    :family => translate("Marriage and family")
    :work => translate("Work")
    :debt => translate("Loans and debts")
    :inheritance => translate("Inheritance")
    :housing => translate("Housing")
    :other => translate("Other")
  }
}

// What the page calls things, in the reader's language.
import messages { translate }
import ../../share/terms { Side, Topic }

pub fn side_name(side: Side) -> Text {
  match side {
    :caller => translate("Caller")
    :opponent => translate("Opposing party")
  }
}

pub fn topic_name(topic: Topic) -> Text {
  match topic {
    :land => translate("Land")
    :family => translate("Marriage and family")
    :work => translate("Work")
    :debt => translate("Loans and debts")
    :inheritance => translate("Inheritance")
    :housing => translate("Housing")
    :other => translate("Other")
  }
}

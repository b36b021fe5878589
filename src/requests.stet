// "Tell me when there's more." A request holds no food and no place.
import calls
import json { Json }
import server/backend { Tx, User }
import server/jobs
import ./access
import ./food { Category }
import ./japan
import ./state { State }

pub data Request { key kind_id: Text, name: Text, category: Category }

// These include kinds that have since left the sale.
export query mine(user: User, db: State) -> List<Request> {
  viewer = access.viewer(user)
  db.kinds.all()
    .to_list()
    .filter(((kind_id, _)) => access.has_asked(db, viewer, kind_id))
    .map(((kind_id, kind)) => Request {
      kind_id,
      name: kind.product.name,
      category: kind.product.category,
    })
}

export mutation ask(user: User, edit db: State, edit tx: Tx, kind_id: Text) {
  (shelf, today) =
    (access.kind_to_order(db, access.viewer(user), kind_id).shelf, japan.today(tx.now))
  if shelf.aging(today) == 0 { fail calls.invalid("None of that is on sale at the moment.") }
  if shelf.orderable(today) > 0 { fail calls.invalid("Some of that can be ordered now.") }
  db.requests.put((tx.user_id, kind_id), tx.now)
}

export mutation withdraw(user: User, edit db: State, edit tx: Tx, kind_id: Text) {
  _ = access.viewer(user)
  db.requests.remove((tx.user_id, kind_id))
}

// ## Answering them

pub data Answer { user_id: Text, kind_id: Text }

pub Answer is Json { is_saved = true }

pub data Answers {}

pub Answers is jobs.Queue {
  name = "answers"
  Value = Answer
}

// A request stands until its mail has gone, so it isn't lost if the food goes while that's held up.
pub fn queue_answers(edit db: State, edit tx: Tx) {
  claim identical(db, State { ..old db, requests: db.requests })
  claim every key: (Text, Text) {
    db.requests.row(key) is none or db.requests.row(key) == old db.requests.row(key)
  }

  for (user_id, kind_id) in db.requests.all().keys() {
    (answer, owner) = (Answer { user_id, kind_id }, Text("{user_id} {kind_id}"))
    if not db.kinds.has(kind_id) {
      db.requests.remove((user_id, kind_id))
    } else if food_to_announce(db, answer, tx.now) is not none
        and Answers {}.count_for(tx, owner) == 0 {
      Answers {}.add(edit tx, owner, answer)
    }
  }
}

// The food's name, if the request still stands and some can be ordered.
pub fn food_to_announce(db: State, answer: Answer, now: Moment) -> Text? {
  kind = try db.kinds.get(answer.kind_id)
  is_asked = db.requests.has((answer.user_id, answer.kind_id))
  if is_asked and kind.shelf.orderable(japan.today(now)) > 0 { kind.product.name } else { none }
}

pub fn end_if_answered(edit db: State, edit _tx: Tx, answer: Answer, is_answered: Bool) {
  if is_answered { db.requests.remove((answer.user_id, answer.kind_id)) }
}

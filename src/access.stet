// Who may see and do what. Queries and mutations get their rows from these functions, and don't
// test the user themselves.
import server/backend { User }
import ./state { Challenge, State }

// ## Challenges

// What a challenge is to someone who may see it.
pub type Relation = sent | received | open

fn relation(user: User, offer: Challenge) -> Relation? {
  if offer.from_id == user.id { return :sent }
  to_id = offer.to_id else return :open
  if to_id == user.id { :received } else { none }
}

pub data VisibleChallenge { id: Text, offer: Challenge, relation: Relation }

// The newest comes first.
pub fn challenges(db: State, user: User) -> List<VisibleChallenge> {
  var visible = List<VisibleChallenge>()
  for row in db.challenges.all().reversed() {
    offer = row.value()
    found = relation(user, offer) else continue
    visible.push(VisibleChallenge { id: row.key(), offer, relation: found })
  }

  visible
}

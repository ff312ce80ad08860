// Offering a game to a friend, or to anyone.
import calls
import server/backend { Tx, User }
import server/private_rows { Private }
import server/store
import ../share/grid { Side }
import ../share/kind { Kind }
import ../share/length { Length }
import ./access { Relation, VisibleChallenge }
import ./account { Named }
import ./duel { Duel }
import ./state { Challenge, Game, State, database, max_games_under_way }

// `rival` is none for one's own open challenge, and `my_side` is the one that the user would weave.
pub data ListedChallenge {
  key id: Text,
  relation: Relation,
  rival_id: Text?,
  rival: Text?,
  my_side: Side,
  length: Length,
  kind: Kind,
  sent: Moment,
}

pub fn listed(db: State, visible: VisibleChallenge) -> ListedChallenge {
  VisibleChallenge { id, offer, relation } = visible
  rival_id = if relation is :sent { offer.to_id } else { some(offer.from_id) }
  ListedChallenge {
    id,
    relation,
    rival_id,
    rival: rival_id.map(person => account.name_of(db, person)),
    my_side: if relation is :sent { offer.side } else { offer.side.other() },
    length: offer.length,
    kind: offer.kind,
    sent: offer.sent,
  }
}

export query waiting(user: User, db: State) -> List<ListedChallenge> {
  claim never uses store.Table.all

  access.challenges(db, user).map(visible => listed(db, visible))
}

export query rivals(user: User) -> List<Named> {
  others = database.members().list().items.filter(it => it.id != user.id and not it.disabled)
  account.in_name_order(database.state(), others)
}

// With no `rival_id`, anyone may accept. `side` is the one that the challenger will weave.
export mutation send(
  user: User,
  edit db: State,
  edit tx: Tx,
  rival_id: Text?,
  side: Side,
  length: Length,
  kind: Kind = :plain,
) -> Text {
  claim never uses store.Table.all

  if rival_id == user.id { fail calls.invalid("You can't challenge yourself.") }
  if rival_id is some(rival) and (tx.members.get(rival)?.disabled else true) {
    fail calls.invalid("That person isn't a member.")
  }

  check_not_waiting(db, user, rival_id)
  id = tx.new_id()
  db.challenges.insert(id, Challenge {
    from_id: user.id,
    to_id: rival_id,
    side,
    length,
    kind,
    sent: tx.now,
  })

  id
}

// Without this, two friends who both asked for a rematch would get two games.
fn check_not_waiting(db: State, user: User, rival_id: Text?) {
  for waiting in access.challenges(db, user) {
    if waiting.relation is :sent and waiting.offer.to_id == rival_id {
      fail calls.invalid("You've already sent that challenge, and it's still waiting.")
    }

    if waiting.relation is :received and rival_id == waiting.offer.from_id {
      fail calls.invalid("They've already challenged you, so answer that instead.")
    }
  }
}

// `kind` is the one that the user was shown. A page from before there were clues doesn't send it.
export mutation accept(user: User, edit db: State, edit tx: Tx, id: Text, kind: Kind = :plain) {
  claim if succeeds {
    db.games.row(id) is some(game) and state.contents(game.duel).kind == kind
  }

  offer = access.challenge_to_accept(db, user, id)
  if offer.kind != kind {
    fail calls.invalid("That challenge is for another kind of game. Reload the page to see it.")
  }

  check_room(db, user, offer)
  (across_id, down_id) = if offer.side is :across {
    (offer.from_id, user.id)
  } else {
    (user.id, offer.from_id)
  }

  db.challenges.remove(id)
  db.games.insert(id, Game {
    across_id,
    down_id,
    turn_began: tx.now,
    duel: Private(id, Duel(offer.length, offer.kind)),
  })
}

fn check_room(db: State, user: User, offer: Challenge) {
  if db.games_under_way(user.id) >= max_games_under_way {
    fail calls.invalid("You have {max_games_under_way} games under way, so finish one first.")
  }

  if db.games_under_way(offer.from_id) >= max_games_under_way {
    fail calls.invalid("They have too many games under way, and have to finish one first.")
  }
}

// Its sender takes a challenge back, or the person that it names declines it.
export mutation call_off(user: User, edit db: State, id: Text) {
  access.check_may_call_off(db, user, id)
  db.challenges.remove(id)
}

// For someone who has left, since they can't answer a challenge or play one.
pub fn remove_all_with(edit db: State, person_id: Str) {
  for id in db.challenges_with(person_id) { db.challenges.remove(id) }
}

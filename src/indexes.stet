// How rows are found by something other than their key. The store keeps these up to date.
import server/store
import ../share/grid { Side, lanes }
import ./name_looks
import ./state { Challenge, Game, UserName, contents }

// ## Names

// This isn't unique, or a store in which two people already share a name wouldn't open.
pub data NameIndexes { name_key: store.Index<Text> }

pub NameIndexes is store.Indexes<Text, UserName> {
  fn add_keys(edit self, _id: Text, name: UserName) { @name_key.add(name_looks.key(name)) }
}

// ## Challenges

// An open challenge's `recipient` is `open_to_all`.
pub data ChallengeIndexes { sender: store.Index<Text>, recipient: store.Index<Text> }

pub const open_to_all = ""

pub ChallengeIndexes is store.Indexes<Text, Challenge> {
  fn add_keys(edit self, _id: Text, offer: Challenge) {
    @sender.add(offer.from_id)
    @recipient.add(offer.to_id else open_to_all)
  }
}

// ## Games

// Any code can read these, so they mustn't depend on a secret.
pub data GameIndexes {
  // Each key of these begins with a player's id.
  under_way: store.Index<(Text, Moment)>,
  finished: store.Index<(Text, Moment)>,
  outcome: store.Index<(Text, Int)>,  // Its amounts are the player's final scores.

  // The words that have joined the word list. Games are kept for good, so these are too.
  joined: store.Index<Text>,
}

pub GameIndexes is store.Indexes<Text, Game> {
  fn add_keys(edit self, _id: Text, game: Game) {
    claim if contents(game.duel).ending is none {
      @under_way.has((game.across_id, game.turn_began))
        and @under_way.has((game.down_id, game.turn_began))
    }

    claim every word: Text {
      @joined.has(word)
        == ((old @joined).has(word)
          or adds_to_list(game, :across, word)
          or adds_to_list(game, :down, word))
    }

    @add_player(game, :across)
    @add_player(game, :down)
    @add_words(game, :across)
    @add_words(game, :down)
  }
}

fn GameIndexes.add_player(edit self, game: Game, side: Side) {
  (id, duel) = (game.player(side), game.duel.read_for_index(@outcome))
  outcome = duel.outcome_for(side) else return @under_way.add((id, game.turn_began))
  @finished.add((id, game.turn_began))
  @outcome.add_amount((id, Int(outcome)), duel.sock.score(side))
}

fn GameIndexes.add_words(edit self, game: Game, side: Side) {
  claim every word: Text {
    @joined.has(word) == ((old @joined).has(word) or adds_to_list(game, side, word))
  }

  duel = game.duel.read_for_index(@joined)
  for lane in lanes {
    if duel.word_for_list(side, lane) is some(word) { @joined.add(word) }
  }
}

// Whether this side has the word with a host's mark, where both players can read it.
pub spec fn adds_to_list(game: Game, side: Side, word: Str) -> Bool {
  duel = contents(game.duel)
  lanes.any(lane => {
    duel.sock.thread(side, lane) is some(thread)
      and thread.word == word
      and thread.is_marked
      and (thread.payout is not none or duel.ending is not none)
  })
}

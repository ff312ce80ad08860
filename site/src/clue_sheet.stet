// A player's misses at one of their rival's words, lined up under it, each with its clue.
import ../../share/grid { Lane, lane_name, lanes }
import ../../share/words { Word }
import ../../src/board { Stitch }
import ../../src/games { OpenGame }
import ../../src/sock { Clue }
import ./history { tally }
import ./letters { letter_of, spell }

pub const may_be_unlisted = "A host allowed this word, so it may not be in the word list."

pub data Miss { key word: Word, clue: Clue }

// The oldest comes first.
fn clues_for(game: OpenGame, lane: Lane) -> List<Miss> {
  game.board.moves.filter_map(move => {
    :missed(word) = move.deed else return none
    if move.side != game.board.mine.side or move.lane != lane { return none }
    Miss { word, clue: try move.clue }
  })
}

// The clues of a word that's picked to be studied, with what its mark means if it has one.
pub view StudySheet(game: OpenGame, lane: Lane) {
  <ClueSheet game={game} lane={lane}>
    if game.board.theirs.threads[lane] is some(thread) and thread.is_marked {
      <p class="key">
        if thread.payout is none and game.board.ending is none {
          {may_be_unlisted}
        } else {
          "A host allowed this word, and it has joined the word list."
        }
      </p>
    }
  </ClueSheet>
}

// Any children go under the heading.
pub view ClueSheet(game: OpenGame, lane: Lane, children: view()) {
  live side = game.board.theirs.side
  live misses = clues_for(game, lane)

  thread = game.board.theirs.threads[lane] else return

  <div class="clue-sheet {@side.name}">
    <h2>"Clues for {lane_name(@side, lane)}"</h2>
    children()
    <ClueLines stitches={thread.stitches} misses={@misses}/>
  </div>
}

pub view ClueLines(stitches: [Stitch], misses: [Miss]) {
  <p class="key">
    if misses.is_empty() {
      "You have no clues for this word."
    } else {
      "Each clue counts only its boxed letters, whose places were hidden then."
    }
  </p>
  <div class="line target" role="img" aria-label="The word, {spell(stitches, " ")}">
    for place, stitch in stitches key place {
      <span class="cell" class.showing={stitch.is_showing}>{letter_of(stitch)}</span>
    }
  </div>
  <ol>
    for miss in misses { <MissLine miss={miss}/> }
  </ol>
}

view MissLine(miss: Miss) {
  <li>
    <div class="line miss" role="img" aria-label={read_aloud(miss)}>
      for place in lanes key place {
        <span class="cell" class.counted={miss.clue.counted.has(place)}>
          "{Char(miss.word[place])}"
        </span>
      }
      <strong>{tally(miss.clue)}</strong>
    </div>
  </li>
}

fn read_aloud(miss: Miss) -> Text {
  counted = miss.clue.counted.map(place => "{Char(miss.word[place])} in place {place + 1}")
  "{miss.word}, {tally(miss.clue)}, counting {counted.join(", ")}"
}

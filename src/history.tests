import ./forecast { mark }
import ./game { Game }
import ./helpers { judge_slowly }

// A move that was seen to begin, the tick of its key, and the go as it began.
data Begun { move: Move, key_tick: Int, start: Routine }

// A game, with all that a watcher would have seen since the go or its practice started.
type Watched { game: Game, go_start: Routine, begun: List<Begun> = [], key_tick: Int = 0 }

fn Watched.new() -> Watched {
  game = Game.new()
  Watched { game, go_start: game.routine }
}

fn Watched.look(edit self) {
  routine = @game.routine
  move = routine.jumper.move else return
  if routine.jumper.elapsed == 0 {
    @begun.push(Begun { move, key_tick: @key_tick, start: routine })
  }
}

fn Watched.is_playing(self) -> Bool { @game.routine.outcome is :playing }

fn Watched.wait(edit self, ticks: Int) {
  for _ in 0..ticks {
    @game.tick()
    @look()
  }
}

fn Watched.press(edit self, move: Move) {
  was_standing = @game.routine.jumper.move is none
  @game.press(move) catch _ { return }
  @key_tick = @game.routine.clock
  if was_standing { @look() }
}

// Tries every key at every tick, for much longer than a move and a turn of the ropes.
fn is_any_key_ever_safe(take routine: Routine) -> Bool {
  for _ in 0..200 {
    for move in Move.all {
      if mark(routine, move) is not :blank { return true }
    }

    routine.tick()
  }

  false
}

// Lets the jumper trip, and checks the verdict and where practice starts.
fn Watched.trip_and_practice(edit self) {
  @wait(150)
  if @game.routine.outcome is not :tripped(_) { return }
  tripped_at = @game.routine.clock
  latest = @begun.find_last_where(begun => {
    begun.start.clock + begun.move.ticks < tripped_at and is_any_key_ever_safe(begun.start)
  })

  (checkpoint, kept) = if latest is some(at) { (@begun[at].start, at + 1) } else { (@go_start, 0) }
  expect @game.history.verdict
    == @begun.get(kept).map(first => judge_slowly(checkpoint, first.move, first.key_tick))

  @game.practice()
  expect is_any_key_ever_safe(@game.routine)
  expect @game.routine == checkpoint
  @begun.truncate(kept)
}

test "after a run in at any tick, the verdict is right, and a key will be safe in practice" {
  var watched = Watched.new()
  watched.wait(each(0..45))
  watched.press(:run_in)
  watched.trip_and_practice()
  expect watched.game.is_practice()
}

type Keys = List<(Move, u8)> where it.size <= 10

test "R goes back to the latest move that left a way on, and the verdict is for the next one" (
  side_hops: u8,
  keys: Keys,
) {
  set_time_limit(120s)
  var watched = Watched.new()
  for _ in 0..side_hops % 4 {
    watched.press(:hop_left)
    watched.wait(Move.hop_left.ticks)
  }

  for (key, choice) in [(Move.run_in, side_hops)] + keys {
    // Half of the keys wait for a mark, and the rest are hurried, so that they may jump no rope.
    move: Move = if watched.game.routine.is_jumping() { key } else { :run_in }
    marks = List
      .filled_by(48, ahead => ahead)
      .filter(ahead => watched.game.forecast.mark(move, ahead) is not :blank)
    is_hurried = marks.is_empty() or choice % 2 == 1
    watched.wait(if is_hurried { choice / 2 % 8 } else { marks[choice / 2 % marks.size] })
    watched.press(move)
    watched.wait(move.ticks - choice % 5)
    if not watched.is_playing() { watched.trip_and_practice() }
  }

  watched.trip_and_practice()
}

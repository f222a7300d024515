// These tests run the real main on a fake terminal. Time is simulated, so waiting takes no time.
import sockets { FakeSignals }
import system { FakeEnv, FakeLog, FakeStdin, FakeStdout }
import tasks
import unix { FakeTerminal }
import extra/tui
import ./game { Game }
import ./helpers
import ./moves { Move }
import ./player { left_arrow, right_arrow }
import ./view { Phase }

with Env = FakeEnv.new(),
  Log = FakeLog.new(),
  Signals = FakeSignals.new(),
  Stdin = FakeStdin { input: [], stays_open: true },
  Stdout, Console = FakeStdout.new(),
  Terminal = FakeTerminal.new()

test "q quits, and the terminal is put back" {
  // If the q were lost, the program would rightly keep running.
  run_as_written()
  Stdin.after(1s, "\r")
  Stdin.after(2s, "q")
  expect main() == 0 and Terminal.mode is :normal
  expect Stdout.out.contains("from the side")
}

test "Ctrl-C isn't a success" {
  run_as_written()
  Stdin.after(1s, "\x03")
  expect main() == 130
}

test "the terminal is put back after SIGTERM" {
  run_as_written()  // If the signal were lost, the program would rightly keep running.
  Signals.after(1s, :term)
  _ = main()
  expect Terminal.mode is :normal and Signals.exit_signal == :term
}

test "it says so if there's no terminal" {
  Terminal.attached = false
  expect main() == 1 and Log.lines.any(line => line.contains("can't use the terminal"))
}

test "--help says what the program is" {
  Env.arguments = ["--help"]

  // Printing the help ends the program, so main runs in a task of its own.
  tasks.each_index(1, _ => { _ = main() })
  expect tasks.Exit.quit.calls.map(call => call.args.code) == [0]
  expect Stdout.out.utf8_lossy().lines()[..2]
    == ["usage: ropes", "A game of double Dutch, for a terminal of at least 80 by 24."]
}

test "an operand is refused" {
  Env.arguments = ["x"]
  expect main() == 2 and Stdout.out.is_empty()
  expect Log.lines == ["ropes: it doesn't take any operands (see --help)"]
}

// What a terminal would be showing by now, which is nothing while the shell has it.
fn screen() -> Text {
  var pane = tui.Pane.new(80, 24, 0)
  _ = pane.push(Stdout.out)
  pane.frame(0).text()
}

fn is_pause_screen(shown: Str) -> Bool { shown.contains("Enter plays, P pauses") }

// Presses Ctrl-Z at `time`, and half a second later resumes the job, as `fg` does.
fn suspend_at(time: Duration) {
  Stdin.after(time, "\x1a")
  Signals.after(time + 500ms, :cont)
}

// Runs the program from `app`, and quits at the last of `times`. Returns the screen at each.
fn watch(edit app: App, times: [Duration]) -> List<Text> {
  start = Clock.monotonic()
  Stdin.after(times[times.size - 1] + 1ms, "q")
  (_, screens) = tasks.all(
    () => run_on_screen(edit app),
    () => times.map(time => {
      _ = tasks.sleep(start + time - Clock.monotonic())
      screen()
    }),
  )

  screens
}

// A game in which each move was on time, and the last was started `elapsed` ticks ago.
fn playing(moves: [Move], elapsed: Int) -> App {
  var game = Game.new()
  for move in moves {
    while game.routine.jumper.move is not none { game.tick() }
    helpers.play_until(edit game, helpers.tick_for(game.routine, move))
    expect game.routine.outcome is :playing
    game.press(move)
  }

  for _ in 0..elapsed { game.tick() }
  App { game, best: game.banked, phase: :playing }
}

test "Ctrl-Z comes back paused, every time, and Enter carries on with the hop and the kept key" {
  run_as_written()
  var app = playing([:run_in, :turn, :hop], elapsed: 10)
  app.game.press(:turn)
  var expected = copy app
  suspend_at(20ms)
  Stdin.after(4s, "\r")
  suspend_at(5520ms)
  Stdin.after(9s, "\r")
  times = [10ms, 300ms, 3900ms, 4010ms, 5510ms, 5800ms, 8900ms, 9010ms, 10_510ms, 10_650ms]
  screens = watch(edit app, times)
  expect screens[0].contains("at stake 30")
  for round in screens[1..9].chunks(4) {
    expect round[0].is_blank() and is_pause_screen(round[1])
    expect round[2].contains("Ready in 3") and round[3] == screens[0]
  }

  // The last 150 ms were four ticks, which land the hop and start the turn.
  for _ in 0..4 { expected.game.tick() }
  expect app == expected and app.game.routine.jumper.move == :turn
  expect Terminal.set_input_mode.calls.count(call => call.args.mode is :stopped) == 2
}

test "Ctrl-Z or a small terminal at the end of the count pauses it, and Enter gives all of it" {
  run_as_written()
  var app = playing([:run_in, :turn, :hop], elapsed: 10)
  stood = copy app
  Stdin.after(10ms, "p")
  Stdin.after(1s, "\r")
  if each(true, false) {
    suspend_at(2200ms)
  } else {
    for (time, columns) in [(2200ms, 79), (2700ms, 80)] {
      Terminal.after(time, columns, 24)
      Signals.after(time, :winch)
    }
  }

  Stdin.after(5s, "\r")
  times = [5ms, 2190ms, 4990ms, 5005ms, 5495ms, 5505ms, 5995ms, 6005ms, 6495ms, 6505ms]
  screens = watch(edit app, times)
  expect screens[1].contains("Ready in 1") and is_pause_screen(screens[2])
  for at, number in [3, 3, 2, 2, 1, 1] { expect screens[3 + at].contains("Ready in {number}") }
  expect screens[9] == screens[0] and app == stood
}

test "a key that's held during the count survives Ctrl-Z" {
  run_as_written()
  var app = playing([:run_in, :turn, :hop], elapsed: 20)
  var expected = copy app
  expected.game.press(:turn)
  Stdin.after(10ms, "p\rt")
  suspend_at(1s)
  Stdin.after(3s, "\r")
  screens = watch(edit app, [3010ms, 4510ms])
  expect screens[0].contains("Ready in 3, then turn") and app == expected
}

test "the opening screen is still waiting after Ctrl-Z" {
  run_as_written()
  var app = App.new()
  suspend_at(1s)
  screens = watch(edit app, [1300ms, 5s])
  expect screens[0].is_blank() and is_pause_screen(screens[1]) and app == App.new()
}

test "Ctrl-Z pauses the timing screen, and P brings it back" {
  run_as_written()
  var app = playing([:run_in, :hop, :turn, :run_out], elapsed: 25)
  suspend_at(1s)
  Stdin.after(3s, "p")
  screens = watch(edit app, [500ms, 2s, 4s])
  expect screens[0].contains("40 points banked") and screens[0].contains("4 ropes jumped")
  expect is_pause_screen(screens[1]) and screens[2] == screens[0]
}

// Schedules a key for each of `choices` after `start`, a few ticks apart. Returns the last one's
// time.
fn type_from(start: Duration, keys: [Str], choices: [u8]) -> Duration {
  var time = start
  for choice in choices.first_items(6) {
    time += 1ms + 2ms * Int(choice)
    Stdin.after(time, keys[choice % keys.size])
  }

  time
}

test "whenever Ctrl-Z is pressed, the game stays just as it was until Enter or P resumes it" (
  scene: u8,
  before: List<u8>,
  after: List<u8>,
  is_too_small: Bool,
  resumes: Bool,
) {
  run_as_written()
  set_time_limit(120s)
  other_keys: List<Str> = [" ", right_arrow, left_arrow, "t", "h", "n", "r"]
  any_keys = other_keys + ["\r", "p"]
  moves = [Move.run_in, Move.hop, Move.turn, Move.run_out]
  start = playing(moves[..scene % 5], elapsed: Int(scene) / 5)

  // Quitting in place of the Ctrl-Z shows how the game stood at that moment.
  var stood = copy start
  moment = type_from(0s, any_keys, before) + 5ms
  _ = watch(edit stood, [moment])

  var app = copy start
  _ = type_from(0s, any_keys, before)
  suspend_at(moment + 1ms)
  if is_too_small {
    Terminal.after(moment + 100ms, 40, 10)
    Terminal.after(moment + 800ms, 80, 24)
    Signals.after(moment + 800ms, :winch)
  }

  later = type_from(moment + 1s, other_keys, after) + 3s
  if resumes { Stdin.after(later + 1ms, ["\r", "p", "P"][scene % 3]) }
  screens = watch(edit app, [later, later + 10ms])
  routine = stood.game.routine
  is_counted_in = routine.is_jumping() and routine.outcome is :playing
  phase: Phase = if not resumes { :paused } else if is_counted_in { :counting(3) } else { :playing }
  expect is_pause_screen(screens[0]) and app == App { ..stood, phase }
}

test "a key that's typed right behind Ctrl-Z doesn't resume the game" {
  run_as_written()
  var app = playing([:run_in, :hop], elapsed: 5)
  stood = copy app
  Stdin.after(10ms, "\x1a{each("\r", "p", "\x1a\r")}")
  Signals.after(500ms, :cont)
  screens = watch(edit app, [3s])
  expect is_pause_screen(screens[0]) and app == App { ..stood, phase: :paused }
}

test "Ctrl-Z suspends on a terminal that's too small, and Ctrl-C still quits afterward" {
  run_as_written()
  Terminal.columns = 60
  suspend_at(1s)
  Stdin.after(2s, "\x03")
  expect main() == 130 and Terminal.mode is :normal
  expect Terminal.set_input_mode.calls.count(call => call.args.mode is :stopped) == 1
}

// A game with 40 points banked, whose third go has ended in a trip after a hop and a turn.
fn after_last_trip() -> App {
  var game = Game.new()
  for moves in [[Move.run_in, :hop, :turn, :run_out], [Move.run_in, :hop, :hop, :hop]] {
    helpers.play_in_time(edit game, moves)
    helpers.play_until(edit game, 1000)
    game.next_go()
  }

  helpers.play_in_time(edit game, [:run_in, :hop, :turn])
  helpers.play_until(edit game, 1000)
  App { game, best: game.banked, phase: :playing }
}

test "practice after the third go resumes from P and Ctrl-Z at half speed, and leaves the best" {
  run_as_written()
  var app = after_last_trip(), rewound = copy app.game
  rewound.practice()
  start = rewound.routine.clock
  Stdin.after(100ms, "r")
  Stdin.after(450ms, "p")
  Stdin.after(2s, "p")
  suspend_at(3850ms)
  Stdin.after(5s, "\r")
  screens = watch(edit app, [50ms, 440ms, 1900ms, 3510ms, 3840ms, 4900ms, 6510ms, 6850ms])
  expect screens[0].contains("Game over, with 40 points. Press R to practice, or N for a new game.")
  for round in screens[1..7].chunks(3) {
    expect round[0].contains("PRACTICE") and is_pause_screen(round[1]) and round[2] == round[0]
  }

  // Apart from the two counts, it ran for 350 ms three times, which is 5 ticks each.
  expect app.game.routine.clock == start + 15
  helpers.play_until(edit app.game, start + Move.turn.ticks)
  helpers.play_in_time(edit app.game, [:run_out])
  Stdin.after(1s, "n")
  ending = watch(edit app, [500ms, 1010ms])
  expect ending[0].contains("would have banked 40 points") and ending[0].contains("best 40")
  expect ["go 1/3", "banked 0", "best 40"].all(text => ending[1].contains(text))
  expect not ending[1].contains("PRACTICE")
}

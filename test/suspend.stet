// Runs the built program, PROGRAM, as a shell's job, and presses Ctrl-Z in the middle of a hop.
import exec
import net
import tasks
import extra/tui

// A shell on a terminal of its own. `unplayed` is output that `pane` hasn't had yet.
type Shell {
  terminal: net.ConnId,
  pane: tui.Pane = tui.Pane.new(80, 24, 0),
  unplayed: Deque<u8> = Deque(),
}

// The script plays in real time, so on a busy machine it can be too slow with a key.
type Mistimed {}

const prompt = "ready>"

// The screen column of the line, which is the present tick in each lane.
const line_column = 31

fn Shell.screen(self) -> Text { @pane.frame(0).text() }

fn Shell.type_keys(self, keys: Str) { @terminal.add(keys.bytes) }

// Returns whether there's output to play, or some comes within `time`.
fn Shell.has_output(edit self, time: Duration) -> Bool {
  if not @unplayed.is_empty() { return true }
  output = tasks.limit_waits(time, () => @terminal.next()) catch _ { none }
  bytes = output else return false
  for byte in bytes { @unplayed.push_back(byte) }
  true
}

// Plays the output up to the end of the next frame, or of what the shell has printed.
fn Shell.next_screen(edit self) -> Text {
  while @has_output(10s) {
    was_updating = @pane.is_updating()
    _ = @pane.push([@unplayed.pop_front() else panic("there's output")])
    if not @pane.is_updating() and (was_updating or @unplayed.is_empty()) { return @screen() }
  }

  panic("it's stuck at {@screen()}")
}

fn Shell.is_at_prompt(self, typed: Str = "") -> Bool {
  @screen().trim_end().ends_with("{prompt}{typed}")
}

// A command is echoed, and Enter runs it, only if the program has put the terminal back.
fn Shell.run(edit self, command: Str) {
  while not @is_at_prompt() { _ = @next_screen() }
  @type_keys(command)
  while not @is_at_prompt(command) { _ = @next_screen() }
  @type_keys("\r")
}

fn Shell.wait_for(edit self, text: Str) {
  while not @screen().contains(text) { _ = @next_screen() }
}

// Watches the ropes until `is_ready` says so of the screen.
fn Shell.play_until(edit self, is_ready: fn(Str) -> Bool) {
  while not is_ready(@screen()) {
    if @next_screen().contains("caught you") { fail Mistimed {} }
  }
}

// A lane from its line on, with a character for each tick.
fn lane(screen: Str, key: Str) -> List<Char> {
  line = screen.lines().first_where(line => line.starts_with(" {key} ")) else return []
  copy line.char_list()[line_column..]
}

// Whether a lane's dot is on the line, or about to be.
fn is_time_for(screen: Str, key: Str) -> Bool { lane(screen, key).find('●') is some(..=1) }

fn ticks_to_next_hop(screen: Str) -> Int {
  lane(screen, "Space").find_where(mark => mark is '▆' | '●') else -1
}

// The next hop is safe from about 18 ticks after the start of one that's on time.
fn is_hop_in_the_air(screen: Str) -> Bool { 7 < ticks_to_next_hop(screen) < 16 }

fn without_advice(screen: Str) -> Text {
  rows = screen.lines()
  rows[..14].join("\n") + rows[15..].join("\n")
}

// Watches the count, during which nothing else may change, and stops at the frame that follows it.
fn Shell.watch_count(edit self) {
  stood = without_advice(@screen())
  for number in [3, 2, 1] {
    if not @screen().contains("Ready in {number}") { panic("no {number} in {@screen()}") }
    while @screen().contains("Ready in {number}") {
      if without_advice(@next_screen()) != stood { panic("{stood}\nbecame\n{@screen()}") }
    }
  }
}

// Presses Ctrl-Z, types fg, waits, presses Enter and is counted in. Returns the ropes' last frame
// before all of that, and their first one after it.
fn Shell.suspend_and_resume(edit self) -> (Text, Text) {
  var before = @screen()
  @type_keys("\x1a")
  while not @is_at_prompt() {
    if @next_screen().contains("from the side") { before = @screen() }
  }

  @run("fg")
  @wait_for("Enter plays")
  while @has_output(3s) {
    if not @next_screen().contains("Enter plays") { panic("it didn't stay paused") }
  }

  @type_keys("\r")
  @wait_for("from the side")
  @watch_count()
  (before, @screen())
}

fn Shell.suspend_during_a_hop(edit self) {
  @play_until(screen => is_time_for(screen, "Enter"))
  @type_keys("\r")
  for ready in ["Jump every rope", "at stake 10"] {
    @play_until(screen => screen.contains(ready) and is_time_for(screen, "Space"))
    @type_keys(" ")
  }

  @play_until(is_hop_in_the_air)
  for _ in 0..2 {
    (before, after) = @suspend_and_resume()
    if not is_hop_in_the_air(before) { fail Mistimed {} }

    // A tick that falls due along with the Ctrl-Z may not have been drawn.
    is_same_tick = after == before or ticks_to_next_hop(after) == ticks_to_next_hop(before) - 1
    if not is_same_tick or not after.contains("at stake 10") { panic("{before}\nbecame\n{after}") }
  }

  // The hop lands and scores, and nothing follows it.
  @play_until(screen => screen.contains("at stake 15"))
  if @screen().contains("Too soon") { panic("Enter asked for a move") }
  @wait_for("caught you")
  if not @screen().contains("standing. 15 points lost.") { panic("it ended with {@screen()}") }
}

fn Shell.try_ten_goes(edit self) {
  for _ in 0..10 {
    @suspend_during_a_hop() catch Mistimed {} {
      @wait_for("caught you")
      @type_keys("n")
      @wait_for("Choose a spot")
      continue
    }

    return
  }

  panic("every go was mistimed")
}

fn main() {
  options = exec.Start {
    input: :terminal,
    output: :terminal,
    error: :terminal,
    rows: 24,
    columns: 80,
    settings: [exec.EnvVar { name: "PS1", value: prompt }],
    input_permit: exec.any_input(),
  }

  :started(child) = exec.start("sh -i", options) else panic("the shell didn't start")
  var shell = Shell { terminal: Exec.stream(child, :input) else panic("it has no terminal") }
  shell.run(`"$PROGRAM"`)
  shell.wait_for("Enter plays")
  shell.type_keys("\r")
  shell.try_ten_goes()
  shell.type_keys("q")
  shell.run("exit $?")
  while shell.has_output(10s) { shell.unplayed.clear() }
  if not exec.wait_for_end(child) is :exited(0) { panic("it didn't end cleanly") }
}

// A Session runs the view with no terminal.
import ./helpers

type Player { app: App = App {}, session: ui.Session = ui.Session.new((80, 24)) }

fn Player.screen(edit self) -> Text {
  @session.render((edit provider) => with ui.View = edit provider { show(edit @app) }).text()
}

fn Player.wait(edit self, ticks: Int) {
  _ = @screen()
  for _ in 0..ticks {
    @session.advance(tick_time)
    _ = @screen()
  }
}

test "the ropes turn, seen from the side and the end" {
  var player = Player {}
  before = player.screen()
  expect before.contains("from the side") and before.contains("from the end")
  player.wait(3)
  expect player.screen() != before
}

test "each key starts its move" {
  (key, move) = each(
    (" ", Move.hop),
    ("\x1b[D", Move.hop_left),
    ("\x1b[C", Move.hop_right),
    ("t", Move.turn),
    ("H", Move.handspring),
    ("\r", Move.run_out),
  )

  var player = Player {}
  helpers.enter_at(edit player.app.routine, 0)
  player.session.send_keys(key)
  player.wait(1)
  expect player.app.routine.jumper.move == move
}

// Random play in two tabs, against a plain model of what's kept. The model holds whole games, and
// never plays one again.
import random
import test_tabs { BrowserTab, open_tab, wait }
import ./helpers { QuietSpeaker, figures, go_to, place_of }
import ./rooms/all { rooms }
import ./rules/aim { Aim }
import ./rules/game { Game }
import ./rules/helpers as rule_helpers { play }
import ./speaker { Speaker }

with test_tabs, Speaker = QuietSpeaker {}

// A game, and whether Show me made the toss that led to it.
data Stop { game: Game, was_shown: Bool = false }

// A game, and the ones before each of its tosses.
type Line = List<Stop>

data Player { tab: BrowserTab, room: Int, line: Line, undo_steps: List<Line> = [] }

data Browser { kept: Map<Int, Line> = Map(), best: Map<Int, Int> = Map(), last_room: Int = 0 }

// Both take two tosses, so random play often wins them.
const short_rooms = [0, 4]

fn start_of(room: Int) -> Line { [Stop { game: Game(rooms[room].layout) }] }

fn Player.game(self) -> Game { @line[@line.size - 1].game }

fn Player.is_helped(self) -> Bool { @line.any(stop => stop.was_shown) }

fn Player.come_to(edit self, room: Int, browser: Browser) {
  @room = room
  @line = browser.kept.get(room) else start_of(room)
  @undo_steps = []
  for size in 1..@line.size { @undo_steps.push(@line[..size]) }
}

fn Player.keep(self, edit browser: Browser) {
  browser.kept[@room] = if @game().is_won { start_of(@room) } else { @line }
}

fn Player.toss(edit self, chosen: Aim, edit browser: Browser) {
  if @game().is_won { return }
  helpers.toss(@tab, chosen.lean, chosen.strength)
  @note_toss(chosen, false, edit browser)
}

fn Player.note_toss(edit self, chosen: Aim, was_shown: Bool, edit browser: Browser) {
  var game = @game()
  play(edit game, chosen.lean, chosen.strength)
  @undo_steps.push(@line)
  @line.push(Stop { game, was_shown })
  @keep(edit browser)
  if game.is_won and not @is_helped() {
    browser.best[@room] = min(game.tosses, browser.best.get(@room) else game.tosses)
  }
}

fn Player.note_restart(edit self, edit browser: Browser) {
  if @game().tosses == 0 { return }
  if not @game().is_won { @undo_steps.push(@line) }
  @line = start_of(@room)
  @keep(edit browser)
}

// It's as if the player had pressed Restart, and made the tosses that had finished.
fn Player.take_over(edit self, finished: Int, in_air: Bool, edit browser: Browser) {
  @tab.click("Show me")
  helpers.watch(@tab, if in_air { finished + 1 } else { finished }, in_air: in_air)
  @tab.click("Take over")
  solution = rooms[@room].solution
  expect @tab.value("Lean") == "{solution[finished].lean}"
  @note_restart(edit browser)
  for aim in solution[..finished] { @note_toss(aim, true, edit browser) }
}

fn Player.leave(edit self, by_reload: Bool, edit browser: Browser) {
  if by_reload {
    @tab.reload()
  } else {
    browser.last_room = if @room == short_rooms[0] { short_rooms[1] } else { short_rooms[0] }
    go_to(@tab, rooms[browser.last_room].title)
  }

  @come_to(browser.last_room, browser)
}

fn Player.take_a_step(edit self, edit rng: random.Rng, edit browser: Browser) {
  match rng.below(13) {
    0..=2 => @toss(rooms[@room].solution[min(@game().tosses, 1)], edit browser)
    3 => @toss(Aim { lean: rng.below(61) - 30, strength: 30 + rng.below(71) }, edit browser)
    4 => if @undo_steps.pop() is some(earlier) {
      @tab.click("Undo")
      @line = earlier
      @keep(edit browser)
    }
    5 => if @game().tosses > 0 {
      @tab.click("Restart")
      @note_restart(edit browser)
    }
    6 => if not @game().is_won {
      helpers.aim(@tab, 0, 100)
      @tab.click("Toss")
      wait(300ms)
      @keep(edit browser)
      @leave(rng.below(2) == 0, edit browser)
    }
    7 => {
      @tab.click("Show me")
      wait(1s * rng.below(7))
      @leave(rng.below(2) == 0, edit browser)
    }
    8 | 9 => @take_over(min(rng.below(4), 1), rng.below(2) == 0, edit browser)
    10 => {
      @tab.press("s")
      wait(500ms * rng.below(8))
      @tab.click("Stop showing")
    }
    else => @leave(rng.below(2) == 0, edit browser)
  }
}

fn Player.expect_to_see(self, browser: Browser) {
  (game, par) = (@game(), rooms[@room].par else panic("it has no par"))
  helped = if @is_helped() { " Helped" } else { "" }
  expect figures(@tab) == "{game.doll.layers()} 4 {game.tosses}{helped} {par}"
  (x, y) = place_of(@tab, ".doll")
  expect x.is_near(game.doll.body.position.x, 0.6) and y.is_near(game.doll.body.position.y, 0.6)
  expect @tab.is_disabled("Undo") == @undo_steps.is_empty()

  score = browser.best.get(@room).map(best => "Best {best}, par {par}") else "Par {par}"
  tosses = browser.kept.get(@room).map(line => line.size - 1) else 0
  under_way = if tosses == 0 { "" } else { ". Under way, {tosses.with_noun("toss", "tosses")}" }
  expect helpers.card_of(@tab, @room) == score + under_way
}

test "two tabs always come back to the game that was played last, with just the scores they earned" {
  set_time_limit(2m)
  var rng = random.new(each(1, 2, 3)), browser = Browser {}
  var players = List.filled_by(2, _ => Player { tab: open_tab("/"), room: 0, line: start_of(0) })
  for player in players { player.tab.set_frame_rate(10) }
  for _ in 0..65 {
    edit player = players[rng.below(2)]
    player.take_a_step(edit rng, edit browser)
    player.expect_to_see(browser)
  }

  expect not browser.best.is_empty()
}

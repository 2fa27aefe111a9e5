// Two tabs make, change, play, open and delete rooms at random, against a plain model of Your
// rooms. There are only two titles and two places for the arch, so rooms often match.
import random
import test_tabs { BrowserTab, css, open_tab, wait }
import ./helpers { QuietSpeaker, add_piece, address_of, make_room, move_piece, toss }
import ./making/design { Title }
import ./making/samples { at, floor_with, in_three, in_two, titled, won }
import ./speaker { Speaker }

with test_tabs, Speaker = QuietSpeaker {}

const titles = ["The Low Arch", "Ours"]
const arches = [600, 610]

data Model {
  title: Text,
  arch: Int,
  is_shared: Bool = false,
  best: Int? = none,
  par: Int? = none,
  hops: Int = 0,
}

fn Model.card(self) -> Text {
  score = if @best is some(best) {
    "Best {best}, par {@par else 0}"
  } else {
    @par.map(par => "Par {par}") else "No par yet"
  }

  under_way = if @hops == 0 { "" } else { " Under way, {@hops.with_noun("toss", "tosses")}" }
  "{@title} {score}{under_way}{if @is_shared { " Shared" } else { "" }}"
}

fn cards(tab: BrowserTab) -> List<Text> {
  tab.click("Rooms")
  found = List.filled_by(tab.count(css("article")), at => {
    tab.texts(css("#own-{12 + at} :is(strong, .score, .under-way, .badge)")).join(" ")
  })

  expect tab.texts(css("#score-0, #under-way-0")) == ["Par 3", "Under way, 1 toss"]
  tab.click("Close")
  found
}

fn press_tool(tab: BrowserTab, at: Int, tool: Str) {
  tab.click("Rooms")
  tab.click(css("#own-{12 + at} [aria-label^={tool}]"))
}

fn open_link(tab: BrowserTab, sent: Model, par: Int, edit model: List<Model>) {
  design = titled(Title(sent.title), floor_with([at(:arch(4), sent.arch)]))
  tab.visit(address_of(won(design, if par == 2 { in_two } else { in_three })))
  matches = List
    .filled_by(model.size, i => i)
    .filter(i => (model[i].title, model[i].arch) == (sent.title, sent.arch))
  found = matches.min_by(i => not model[i].is_shared)
    else return model.push(Model { ..sent, is_shared: true, par })
  model[found].par = min(par, model[found].par else par)
}

fn play_in(tab: BrowserTab, at: Int, wins: Bool, edit room: Model) {
  helpers.go_to_card(tab, 12 + at)
  if not wins {
    toss(tab, 0, 30)
    room.hops += 1
    return
  }

  helpers.win_in_two(tab)
  tosses = room.hops + 2
  room.hops = 0
  room.best = min(tosses, room.best else tosses)
  if not room.is_shared { room.par = min(tosses, room.par else tosses) }
}

fn rebuild(tab: BrowserTab, at: Int, wanted: Model, edit rng: random.Rng, edit room: Model) {
  earlier = copy room
  press_tool(tab, at, "Build")
  if rng.below(2) == 0 {
    tab.type("Title", wanted.title)
    room.title = wanted.title
  } else if wanted.arch != room.arch {
    move_piece(tab, "Arch", wanted.arch)
    room = Model { title: room.title, arch: wanted.arch }
  }

  if room != earlier and rng.below(2) == 0 {
    tab.click("Undo")
    room = earlier
  }
}

fn take_a_step(tab: BrowserTab, edit rng: random.Rng, edit model: List<Model>) {
  drawn = Model { title: titles[rng.below(2)], arch: arches[rng.below(2)] }
  at = rng.below(max(model.size, 1))
  match if model.size < 2 { rng.below(2) } else { rng.below(10) } {
    0 => {
      make_room(tab, drawn.title)
      move_piece(tab, "Cottage", 950)
      add_piece(tab, "arch", drawn.arch)
      model.push(drawn)
    }
    1 | 2 => open_link(tab, drawn, 2 + rng.below(2), edit model)
    3..=5 => play_in(tab, at, rng.below(2) == 0, edit model[at])
    6..=8 if not model[at].is_shared => rebuild(tab, at, drawn, edit rng, edit model[at])
    9 => {
      press_tool(tab, at, "Delete")
      for button in ["Delete", "Close"] { tab.click(button) }
      _ = model.remove(at)
    }
    else => tab.reload()
  }
}

test "whatever two tabs do to one room, every room is as a plain model says" {
  set_time_limit(3m)
  var rng = random.new(each(1, 2, 3)), model = List<Model>()
  tabs = [open_tab("/"), open_tab("/")]
  for tab in tabs { tab.set_frame_rate(10) }
  toss(tabs[0], 20, 100)
  for _ in 0..30 {
    take_a_step(tabs[rng.below(2)], edit rng, edit model)
    wait(1s)
    expect cards(tabs[rng.below(2)]) == model.map(room => room.card())
  }
}

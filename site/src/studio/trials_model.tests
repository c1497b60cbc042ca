// Compares what's shown and what's saved with a model, through random links, changes and Undos.
import random
import test_tabs { BrowserTab }
import ../views/helpers { NoGraphics, drawn, open_saved, saved_code, shows_trial }
import ../views/turntable { Graphics }

with test_tabs, Graphics = NoGraphics {}

type Act =
  | add_seat
  | undo
  | redo
  | reload
  | other_tab_saves
  | open_link
  | keep
  | go_home
  | start_over

// The kinds of the pieces that are on the page, and of those that are saved.
data Shown { seen: Text, kept: Text, is_trial: Bool = false }

data Model { steps: List<Shown>, at: Int }

// It's "A single seat", which is the only starter that the model can reach.
const single_seat = "seat"
const in_link = "lounger-seat-seat-seat"

fn code_for(kinds: Str) -> Text {
  cut = if kinds.split('-').list().size < 4 { 0 } else { 2 }
  "0-walnut-{cut}-nokit-oat-{kinds}"
}

fn Model.opened(seen: Str, kept: Str, stays_trial: Bool = false) -> Model {
  home = Shown { seen: kept, kept }
  if seen == kept and not stays_trial { return Model { steps: [home], at: 0 } }
  Model { steps: [home, Shown { seen, kept, is_trial: stays_trial or kept != single_seat }], at: 1 }
}

fn Model.push(edit self, next: Shown) {
  @at += 1
  @steps = @steps[..@at].list() + [next]
}

fn Model.change_to(edit self, seen: Str) {
  now = copy @steps[@at]
  if seen != now.seen {
    @push(if now.is_trial { Shown { ..now, seen } } else { Shown { seen, kept: seen } })
  }
}

fn Model.perform(edit self, act: Act, tab: BrowserTab) {
  Shown { seen, kept, is_trial } = copy @steps[@at]
  match act {
    :add_seat => {
      tab.press_in("Add seat at the right end", "enter")
      @change_to("{seen}-seat")
    }
    :undo => {
      tab.press("ctrl+z")
      @at = max(@at - 1, 0)
    }
    :redo => {
      tab.press("ctrl+shift+z")
      @at = min(@at + 1, @steps.size - 1)
    }
    :reload => {
      tab.reload()
      self = Model.opened(seen, kept)
    }
    :other_tab_saves => {
      theirs = "{kept}-recliner"
      tab.store(:local, "design", code_for(theirs))
      self =
        Model.opened(if seen == kept and not is_trial { theirs } else { seen }, theirs, is_trial)
    }
    :open_link => {
      tab.visit("/?sofa={code_for(in_link)}")
      self = Model.opened(in_link, kept)
    }
    :start_over => {
      for control in ["Start from", "A single seat"] { tab.press_in(control, "enter") }
      if kept != single_seat and not is_trial { tab.press_in("Replace it", "enter") }
      @change_to(single_seat)
    }
    :keep => if is_trial {
      tab.press_in("Keep this sofa", "enter")
      @push(Shown { seen, kept: seen })
    }
    :go_home => if is_trial {
      tab.press_in("Back to my sofa", "enter")
      @push(Shown { seen: kept, kept })
    }
  }
}

// Each run takes a browser some seconds, so it has a dozen seeds in place of a generated parameter.
fn expect_to_follow_the_model(kept: Str) {
  tab = open_saved(code_for(kept), "/?sofa={code_for(in_link)}")
  var model = Model.opened(in_link, kept), chance = random.new(each(0..12))
  for _ in 0..12 {
    model.perform(Act.all[chance.below(Act.all.size)], tab)
    now = model.steps[model.at]
    expect drawn(tab) == now.seen.replace("-", " ")
    expect shows_trial(tab) == now.is_trial
    expect saved_code(tab) == code_for(now.kept)
  }
}

test "after a link, the user's own design stays saved until they keep another" {
  set_time_limit(240s)
  expect_to_follow_the_model("seat-seat-seat-seat")
}

test "after a link, a saved starter gives way to the last design that was made and not undone" {
  set_time_limit(240s)
  expect_to_follow_the_model(single_seat)
}

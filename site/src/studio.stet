// The design that's on the page, and the ways to change it.
import router
import storage
import extra/undo { History }
import widgets/dialog
import widgets/menus
import widgets/toasts
import ./rules/catalog { Finish }
import ./rules/code
import ./rules/design { Design }
import ./rules/edits { Edit }
import ./rules/obstacle { Obstacle }
import ./rules/piece { Posture }
import ./rules/place { Place }
import ./rules/preview { Preview }
import ./rules/room as rooms { Room, RoomSize }
import ./rules/starters { Starter }
import ./rules/step as steps { Step }

pub table Topic | label: Str {
  build         | "Build"
  covers        | "Covers and legs"
  room          | "Room"
  split         | "Split"
}

live saved = storage.slot(
  "design",
  "",
  from_text: checked_code,
  to_text: plain_code,
  on.outside_change: follow_other_tab(),
)

// The page saved this before a design had a room of its own, and now only reads it.
live earlier_size = storage.slot("room", RoomSize {})

var step: Step = Step.keeping(code.parse(@saved.value) else Starter.family.design())

// The save's own code, if opening it drops the spare arms, until the user has been told.
var untold: Text? = untold_in(@saved.value)

pub var history = History<Step>.new()
pub var posture = Posture.reclined
pub var topic = Topic.build

// The change whose button has the pointer or the focus, or that has just been refused.
var considered: Edit? = none

pub live current = @step.design
pub live is_on_trial = @step.is_trial
pub live shows_other_room = @step.shows_other_room()
pub live sofa = @current.sofa
pub live room = @current.room else Room.empty(@earlier_size.value)
pub live halves = if @topic == :split { @current.split() } else { none }
pub live shown = @halves?.pulled_apart() else @sofa.pieces
pub live previewed = @considered.map(change => Preview.of(@sofa, change))

pub fn set_reclined(is_reclined: Bool) {
  @posture = if is_reclined { :reclined } else { :upright }
}

pub fn turn_to(next: Topic) {
  @topic = next
  consider(none)
}

pub fn consider(change: Edit?) {
  show_clash.stop()
  @considered = change
}

action show_clash(change: Edit) {
  restart if running

  @considered = change
  await sleep(4s)
  @considered = none
}

// Makes the change, or shows what's in the way.
pub fn apply(change: Edit) {
  next = @current.edited(change) catch flaw {
    if Preview.of(@sofa, change).refusal() is some(reason) { toasts.show(reason, kind: :warning) }
    if flaw is :overlap(_, _) { show_clash(change) }
    return
  }

  commit(next, is_edit: true)
}

pub action start_from(starter: Starter) {
  skip if running

  if @step.shows_own() {
    is_agreed = await dialog.confirm(
      "Replace your sofa?",
      detail: "This browser keeps one design, so “{starter.label}” would be saved in place of yours.",
      accept: "Replace it",
      is_destructive: true,
    )
    if not is_agreed { return }
  }

  commit(starter.design().with_room(@current.room))
}

pub fn choose_legs(legs: Finish) { commit(@current.with_legs(legs)) }

pub fn choose_cut(cut: Int) { commit(@current.with_cut(cut)) }

pub fn order_spare_arms(has_spare_arms: Bool) { commit(@current.with_spare_arms(has_spare_arms)) }

pub fn mirror() { commit(@current.mirrored()) }

pub fn resize_room(size: RoomSize) { rebuild_room(size, @room.obstacles) }

pub fn add_obstacle(obstacle: Obstacle) { rebuild_room(@room.size, @room.obstacles + [obstacle]) }

pub fn change_obstacle(at: Int, obstacle: Obstacle) {
  var obstacles = copy @room.obstacles
  obstacles[at] = obstacle
  rebuild_room(@room.size, obstacles)
}

pub fn remove_obstacle(at: Int) {
  rebuild_room(@room.size, @room.obstacles[..at].list() + @room.obstacles[at + 1..].list())
}

pub fn move_sofa(place: Place) { commit_room(@room.with_place(place)) }

fn rebuild_room(size: RoomSize, obstacles: List<Obstacle>) {
  next = Room.of(size, obstacles, @room.place) catch flaw {
    toasts.show(flaw.reason(size, obstacles), kind: :warning)
    return
  }

  commit_room(next)
}

// An entry that changes nothing doesn't give the design a room.
fn commit_room(next: Room) {
  if next != @room { commit(@current.with_room(next)) }
}

pub fn keep_trial() { advance(Step.keeping(@current)) }

pub fn drop_trial() { advance(Step.keeping(@step.kept)) }

pub fn go_back() {
  before = @step
  if @history.undo(edit @step) { settle(before) }
}

pub fn go_forward() {
  before = @step
  if @history.redo(edit @step) { settle(before, drops_spare_arms: @step.drops_spare_arms) }
}

fn commit(next: Design, is_edit: Bool = false) {
  if next == @current { return consider(none) }
  advance(if is_edit { @step.edited_to(next) } else { @step.changed_to(next) })
}

fn advance(next: Step) {
  before = replace(edit @step, next)
  @history.record(before)
  settle(before, drops_spare_arms: @step.drops_spare_arms)
}

// A trial writes to the save only to undo Keep.
fn settle(before: Step, drops_spare_arms: Bool = false) {
  leave_old_design()
  tell_of_spare_arms(drops_spare_arms)
  if not @is_on_trial or @step.kept != before.kept {
    @saved.set(untold_code_of(@step.kept) else code.write(@step.kept))
  }
}

// The notice says "this sofa", so one for the saved design waits until that's on the page.
fn tell_of_spare_arms(is_lost: Bool) {
  shows_untold = untold_code_of(@current) is not none
  if shows_untold { @untold = none }
  if is_lost or shows_untold {
    toasts.show(
      "The two spare arms have left the order, since this sofa can't be split.",
      kind: :warning,
    )
  }
}

fn untold_in(text: Str) -> Text? {
  if code.drops_spare_arms(text) { text } else { none }
}

fn untold_code_of(design: Design) -> Text? {
  if code.parse(try @untold) == design { @untold } else { none }
}

// An open menu, or a change that was being considered, may name a piece that has now gone. The
// address has a link only while a reload needs it to show the same design.
fn leave_old_design() {
  menus.close_menu()
  consider(none)
  if not @step.is_saved() {
    router.replace("/?sofa={code.write(@step.design)}")
  } else if router.query("sofa") is not none {
    router.replace("/")
  }
}

fn checked_code(text: Str) -> Text? {
  if code.parse(text) is none { none } else { text }
}

fn plain_code(text: Text) -> Text { text }

// Undo is cleared, or it would erase the other tab's work. If the save has been erased or damaged,
// the page has the only copy of the design, and holds on to it.
fn follow_other_tab() {
  theirs = code.parse(@saved.value) else return
  before = replace(edit @step, Step.keeping(theirs))
  @history.clear()

  // A question that's still open was about the design that has just gone.
  start_from.stop()
  look_at(before.following(theirs))
  leave_old_design()
  @untold = untold_in(@saved.value)
  tell_of_spare_arms(is_lost: false)
}

// It saves nothing, and Undo goes from there to the saved design.
fn look_at(next: Step) { @history.change(edit @step, it => it = next) }

task open_link {
  if @saved.is_unreadable {
    toasts.show("Your saved sofa couldn't be read.", kind: :warning)
  }

  text = router.query("sofa") else return tell_of_spare_arms(is_lost: false)
  if code.parse(text) is some(linked) {
    look_at(@step.showing_link(linked))
  } else {
    toasts.show("That link doesn't describe a sofa.", kind: :warning)
  }

  tell_of_spare_arms(is_lost: code.drops_spare_arms(text))
}

// The state of the interface. This module knows nothing about the screen or the keys.
import ./ore { Load }
import ./pit { Ground }
import ./shift { Move, Refusal, Shift, after_move }
import ./trial { Source, Trial }

// What came of the last key.
pub type Notice = nothing | moved(Load) | rushed(Load) | tried(Trial) | refused(Refusal)

// The pages of the rules. The extras are rushes, mixed ground and tries.
pub type Page = basics | extras | advice

pub table next_page(page: Page) -> Page {
  :basics => :extras
  :extras => :advice
  :advice => :basics
}

pub type Screen =
  | help(Page)
  | control_room
  | rush_question(digits: Text)  // It's asked in the control room, and these have been typed.
  | receipt(rolled: Size)        // The train has rolled some columns out of the station.
  | report

pub data App {
  seed: Int,
  ground: Ground = :ordinary,
  shift: Shift,
  screen: Screen = :control_room,
  notice: Notice = :nothing,
  is_confirming_quit: Bool = false,
}

pub fn App.new(seed: Int, ground: Ground) -> App {
  App { seed, ground, shift: Shift.from_seed(seed, ground) }
}

// Short enough to tell to a friend.
pub fn random_seed() -> Int { 1 + Random.below(99_999) }

pub fn App.play(edit self, move: Move) {
  claim never panics

  // The shift changes by this move and nothing else.
  claim @shift == after_move(old @shift, move) and @seed == old @seed

  // The notice gives the real reason for a refusal, or names the load that really moved.
  claim if (old @shift).refusal(move) is some(reason) {
    @notice == :refused(reason)
  } else {
    match move {
      :tip(_) => @notice is :moved(load) and @shift.yard.received.last() == load
      :reclaim(pile, _) => @notice is :moved(load) and (old @shift).yard.piles[pile].last() == load
      :send_train => @notice is :nothing
      :rush(number) => @notice is :rushed(load) and load.number == number and @shift.dug.has(load)
    }
  }

  // Every train that leaves gets a receipt, and nothing else changes the screen.
  claim @screen
    == if @shift.departures.size > (old @shift).departures.size { :receipt(0) } else { old @screen }

  taken = @shift.load_for(move)
  @shift.play(move) catch reason {
    @notice = :refused(reason)
    return
  }

  @notice = match taken {
    some(load) if move is :rush(_) => :rushed(load)
    some(load) => :moved(load)
    none => :nothing
  }

  if move is :send_train { @screen = :receipt(0) }
}

pub fn App.try_load(edit self, source: Source) {
  // A try changes nothing but the notice.
  claim self == App { ..old self, notice: @notice }

  // That gives the reason that the move would be refused for, or else the answer.
  claim if @shift.refusal(source.move()) is some(reason) {
    @notice == :refused(reason)
  } else {
    Trial.of(@shift, source) returns answer and @notice == :tried(answer)
  }

  @notice = Notice.tried(Trial.of(@shift, source)) catch reason { Notice.refused(reason) }
}

// It asks even with no rushes left, or a number that's typed from habit would tip trucks.
pub fn App.ask_which_load(edit self) { @screen = :rush_question("") }

// Closes the question, and rushes the load with this number, or the next truck if there are no
// digits.
pub fn App.answer_which_load(edit self, digits: Str) {
  @screen = :control_room
  @play(:rush(if digits.is_empty() { @shift.yard.received.size + 1 } else { load_number(digits) }))
}

// No load is numbered 0, so that stands for a number that's too large to hold. The shift then gives
// the reason for refusing it, as it does for any other.
fn load_number(digits: Str) -> Size {
  number = digits.to_int() else return 0
  Size.of(number) else 0
}

// Digs the same seed in the other kind of ground, unless the shift has begun.
pub fn App.switch_ground(edit self) {
  // So it can't undo a move, or take back the price of a result that has been seen.
  claim if (old @shift).yard.received.size + (old @shift).rushes.size > 0 { self == old self }

  if @shift.has_begun() { return }
  self = App { ..App(@seed, if @ground is :mixed { :ordinary } else { :mixed }), screen: @screen }
}

pub fn App.carry_on(edit self) {
  @screen = if @shift.is_over() { :report } else { :control_room }
}

// For the player, a shift lasts until its report is shown, which is after the last train has left.
pub fn App.is_mid_shift(self) -> Bool { @shift.has_begun() and @screen is not :report }

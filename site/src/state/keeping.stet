// The two designs in the browser's storage: the one on the board, and the last of the baker's own
// that was replaced. Only the bench may save them, as app.stet claims.
import storage
import widgets/toasts
import ../scoring/design { Design }
import ../scoring/limits { Fitting, known_to_fit, read_design }
import ../scoring/patterns { Pattern, is_own_work }
import ./baking { OutOfOven }
import ./bench

const board_key = "design"

live board_slot = storage.slot(
  board_key,
  Pattern.harvest.design(),
  from_text: read_design,
  on.outside_change: bench.forget_past(),
)

// This is uncut dough until a design has been kept.
live kept_slot = storage.slot("kept", Design {}, from_text: read_design)

pub live board_design = @board_slot.value
pub live kept_design = @kept_slot.value
pub live has_kept_design = not @kept_slot.is_unreadable and is_own_work(@kept_design)

pub fn save(changed: Fitting, _: OutOfOven) {
  @board_slot.set(changed.design)

  // If there was no room to store the kept design, there may be now.
  if @kept_slot.has_failed { @kept_slot.set(@kept_design) }
}

// Keeps the design that's on the board, and saves the next one in its place. If there's room for
// that one but not for both, this leaves everything as it was, and returns false.
pub fn keep_and_replace(own: Fitting, next: Fitting, out_of_oven: OutOfOven) -> Bool {
  // Browsing the classics never disturbs what's kept.
  proved require is_own_work(own.design)

  // The next design may free some room, so the only way to tell is to try.
  (was_stored, was_kept) = (stored_board_text(), copy @kept_design)
  @kept_slot.set(own.design)
  save(next, out_of_oven)
  if not @kept_slot.has_failed or @board_slot.has_failed { return true }

  // The only stored copy has been saved over. It goes back first, so that nothing takes its room,
  // and then the board, which may have later changes that didn't fit.
  if was_stored is some(text) and read_design(text) is some(stored) {
    save(known_to_fit(stored), out_of_oven)
  }

  save(own, out_of_oven)
  @kept_slot.set(was_kept)
  toasts.show("This browser has no room to keep your design, so it stays on the board.")
  false
}

// What a reload would find. The slot can't say, since after a save that failed it has only the
// newer design, which was never stored.
fn stored_board_text() -> Text? { Storage.get(:local, board_key) }

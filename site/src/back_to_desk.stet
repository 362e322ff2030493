import router
import widgets/toasts

// Whoever has answered goes back to the queue, and reads there how it went.
pub fn back_to_desk(puzzle_id: Str, message: Str, kind: toasts.Kind = :success) {
  toasts.show(message, kind: kind)
  router.push("/desk/{puzzle_id}")
}

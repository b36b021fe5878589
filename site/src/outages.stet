// Lets a form find out what became of a try whose reply was lost.
//
// The server answers a repeat of a call with what it saved the first time, but only if it's the
// same call. A form that followed its record would send another one once that had changed, even by
// the lost try itself, and would be told that it wasn't saved.
import calls { CallError }

// `shown` follows `latest`, but stands still from a press until it's known whether that was saved.
// Draw the form and make its decision or its draft from `shown`, and save through `send`.
pub helper holding<T: Owned + Copy>(latest: T) {
  var held: T? = none
  var is_in_doubt = false
  pub live shown: T = @held else latest

  pub fn send<R>(save: fn() -> R fails CallError) -> R {
    @held = @shown
    answer = await save() catch e {
      @is_in_doubt = match e.kind {
        :uncertain => true
        :invalid | :not_found => false

        // A try that doesn't get through says nothing of an earlier one.
        :unreachable | :failed | :signed_out | :forbidden => @is_in_doubt
      }

      if not @is_in_doubt { @held = none }
      fail e
    }

    (@held, @is_in_doubt) = (none, false)
    answer
  }
}

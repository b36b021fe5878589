// Lets a form find out what became of a try whose reply was lost.
//
// The server answers a repeat of a call with what it saved the first time, but only if it's the
// same call. A form that followed its record would send another one once that had changed, even by
// the lost try itself, and would be told that it wasn't saved.
import calls { CallError, Seen }

// `shown` follows `latest`, but stands still from a press until it's known whether that was saved.
// Draw from `shown`, and save through `send`.
//
// A form that passes a `Seen` uses one of the helpers below. One that passes an `Edit` has to use
// this itself, since Stet wants `Draft.of(@held.shown)` in the form's own view, and won't give
// `form` to a closure or a generic helper.
pub helper holding<T: Owned + Copy>(latest: T) {
  var held: T? = none
  var is_in_doubt = false
  pub live shown: T = @held else latest

  pub fn send<R>(save: fn() -> R fails CallError) -> R {
    @held = @shown
    answer = await save() catch e {
      @is_in_doubt = match e.kind {
        :uncertain => true
        :invalid | :not_found => false

        // A try that doesn't get through says nothing of an earlier one.
        :unreachable | :failed | :signed_out | :forbidden => @is_in_doubt
      }

      if not @is_in_doubt { @held = none }
      fail e
    }

    (@held, @is_in_doubt) = (none, false)
    answer
  }
}

// For a form that decides about a record. `send` gives its call the `Seen`.
pub helper held_decision<T: Owned + Copy + Equal>(latest: T) {
  live held = holding(latest)
  live decision = decision_within(@held, @held.shown)
  pub live shown: T = @held.shown

  pub fn send<R: Owned>(save: fn(Seen<T>) -> R fails CallError) -> R { await @decision.send(save) }
}

// The same, where more is held than is decided on. An order goes by one listing, but its form has
// to outlast the whole offer. `record` has to come from `held.shown`.
pub helper decision_within<H: Owned + Copy, T: Owned + Copy + Equal>(held: holding<H>, record: T) {
  live decision = calls.deciding_on(record)

  pub fn send<R: Owned>(save: fn(Seen<T>) -> R fails CallError) -> R {
    await held.send(() => await save(@decision.seen))
  }
}

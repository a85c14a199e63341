// A field for a whole number. It's a text field, since the browser's own drops Persian digits.
import widgets/toasts
import ../rules/quantities { Quantity, visible }
import ./text_field { EntryField }

// Whatever is entered, the field then goes back to `shown`. Its owner hears of a number that's in
// range by `on.accept`, and of any other text by `on.refuse`.
view NumberInput(quantity: Quantity, shown: Str, on.accept: Int, on.refuse: Text, ...input) {
  var draft: Text? = none

  fn enter(typed: Str, step: Int = 0) {
    match quantity.read(typed) {
      some(number) => on.accept((number + step).clamp(quantity.least, quantity.most))
      none => on.refuse(typed)
    }
  }

  fn press(event: KeyEvent) {
    if event.key is "ArrowUp" | "ArrowDown" {
      enter(@draft.take() else shown, step: if event.key == "ArrowUp" { 1 } else { -1 })
      event.prevent_default()
    }
  }

  <EntryField
    entered={shown}
    draft={edit @draft}
    role="spinbutton"
    inputmode="numeric"
    autocomplete="off"
    aria-valuemin={quantity.least}
    aria-valuemax={quantity.most}
    aria-valuenow={quantity.read(shown)}
    on.enter={enter(value)}
    on.keydown={press(event)}
    ...
  />
}

// For a number that takes effect as soon as it's entered.
pub view NumberField(quantity: Quantity, number: Int, on.accept: Int, ...input) {
  <NumberInput
    quantity={quantity}
    shown="{number}"
    on.accept={on.accept(value)}
    on.refuse={toasts.show(quantity.range_in_words())}
    ...
  />
}

// The same, for a number that can be removed by emptying its field.
pub view OptionalNumberField(quantity: Quantity, number: Int?, on.accept: Int, on.empty, ...input) {
  <NumberInput
    quantity={quantity}
    shown={number.map(it => "{it}") else ""}
    on.accept={on.accept(value)}
    on.refuse={
      if visible(value).is_empty() { on.empty() } else { toasts.show(quantity.range_in_words()) }
    }
    ...
  />
}

// For a number in a form. Text that's refused stays, so that the form can't be sent with the number
// that was there before.
pub view FormNumber(label: Str, quantity: Quantity, edit typed: Text) {
  live is_refused = quantity.read(@typed) is none

  <div>
    <label>
      {label}
      <NumberInput
        quantity={quantity}
        shown={@typed}
        aria-invalid={@is_refused}
        on.accept={@typed = "{value}"}
        on.refuse={@typed = value}
      />
    </label>
    <p class="range danger" role="alert">
      if @is_refused { {quantity.range_in_words()} }
    </p>
  </div>
}

// The inputs that a fare's form and a traveler's both have.
import ../rules/days { Weekday, Weekdays }

pub view Number(
  label: Str,
  edit text: Text,
  is_wrong: Bool,
  blank: Str = "",
  mode: Literal = "numeric",
) {
  <label>
    {label}
    <input
      inputmode={mode}
      autocomplete="off"
      placeholder={blank}
      aria-invalid={is_wrong}
      value={edit @text}
    />
  </label>
}

pub view DayPicker(verb: Str, edit days: Weekdays) {
  <div class="day-picker" role="group" aria-label="Days to {verb.lower_ascii()} on">
    <span>{verb}</span>
    for day in Weekday.all {
      <button
        type="button"
        class="plain"
        aria-label="{verb} on {day.title}"
        aria-pressed={@days.has(day)}
        on.click={@days.ticked[Int(day)] = not @days.has(day)}
      >
        {day.short.first_bytes(2)}
      </button>
    }
  </div>
}

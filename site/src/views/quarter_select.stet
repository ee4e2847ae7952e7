import ../rules/calendar { Quarter, quarter_name }

pub view QuarterSelect(
  label: Str,
  choices: [Quarter],
  chosen: Quarter,
  on.pick: Quarter,
  ...select,
) {
  <label class="inline">
    {label}
    <select value={chosen} on.change={on.pick(value)} ...>
      for quarter in choices { <option value={quarter}>{quarter_name(quarter)}</option> }
    </select>
  </label>
}

// The switch that has the key go on after one type is left, to catch a mistaken answer.
import ./desk

pub view DoubleCheckSwitch() {
  <label class="double-check">
    <input
      type="checkbox"
      role="switch"
      checked={desk.current.is_double_checking}
      on.change={desk.set_double_checking(checked)}
    />
    "Double-check"
  </label>
}

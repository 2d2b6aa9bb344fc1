// A month of days, side by side. They're radio buttons, so the arrow keys move along them.
import page
import ../rules/calendar { Period, date_of }
import ../rules/line { Band }
import ../words/formats { long_day }
import ./bands { band_name }

// A bar is `height` percent of the strip, and is cut into `blocks` pallets.
pub data Bar { height: F64, band: Band, label: Text = "", blocks: Int = 1 }

// Past this many, the lines between pallets would hide the pallets.
const max_blocks = 16

pub fn percent(part: Int, whole: Int) -> F64 {
  if whole == 0 { 0.0 } else { 100.0 * F64(part) / F64(whole) }
}

pub view Strip(label: Str, period: Period, bars: List<Bar>, chosen: Int, on.choose: Int) {
  var group = page.uuid()

  <div
    class="strip"
    class.crowded={bars.any(bar => bar.label.size > 3)}
    role="radiogroup"
    aria-label={label}
  >
    for i, bar in bars key i {
      day = period.first + i
      <label class="day" class.weekend={date_of(day).weekday() > 5}>
        <input
          type="radio"
          name="strip-{@group}"
          aria-label={long_day(day)}
          checked={i == chosen}
          on.change={on.choose(i)}
        />
        <span class="column">
          <span class="count">{bar.label}</span>
          <span
            class="bar"
            data-band={band_name(bar.band)}
            style.height="{bar.height}%"
            style.--blocks={if bar.blocks <= max_blocks { max(1, bar.blocks) } else { 1 }}
          ></span>
        </span>
        <span class="date">"{i + 1}"</span>
      </label>
    }
  </div>
}

// The strip in miniature, for a line that's closed.
pub view Glance(bars: List<Bar>) {
  <span class="glance screen-only" aria-hidden="true">
    for i, bar in bars key i {
      <i data-band={band_name(bar.band)} style.height="{bar.height}%"></i>
    }
  </span>
}

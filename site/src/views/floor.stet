// The warehouse floor on the chosen day, under a chart of the month that chooses it.
import icons { Icon }
import ../desk
import ../rules/calendar { date_of }
import ../rules/line { Line }
import ../rules/lot { Lot }
import ../rules/occupancy { Occupancy, daily_occupancy }
import ../rules/tariff { max_steps }
import ../words/formats { aed, counted, long_day, money, short_day }
import ../words/lines { lot_of }
import ./bands { Swatch, band_name }
import ./pallet { Pallet }
import ./strip { percent }

// A bigger lot has the rest of its pallets counted and not drawn.
const max_drawn = 40

pub view Floor() {
  if desk.invoice_as_corrected.storage.is_empty() {
    <section class="panel" aria-label="The floor">
      <h2>"The floor"</h2>
      <p class="tally">"No pallets were here this month."</p>
    </section>
  } else {
    <OccupiedFloor/>
  }
}

view OccupiedFloor() {
  var is_playing = false
  live days = daily_occupancy(desk.invoice_as_corrected)
  live day = desk.invoice_as_corrected.period().first + desk.day_index

  task play {
    run while @is_playing

    if desk.day_index == @days.size - 1 { desk.show_day(0) }
    while desk.day_index < @days.size - 1 {
      await sleep(400ms)
      desk.show_day(desk.day_index + 1)
    }

    @is_playing = false
  }

  <section class="panel floor" aria-label="The floor">
    <header>
      <div>
        <h2>"On the floor, {long_day(@day)}"</h2>
        if @days.get(desk.day_index) is some(today) {
          <p class="tally">"{counted(today.pallets, "pallet")} · {aed(today.cost)} for the day"</p>
        }
      </div>
      <button
        class="icon"
        aria-label={if @is_playing { "Pause" } else { "Play the month" }}
        data-tip={if @is_playing { "Pause" } else { "Play the month" }}
        on.click={@is_playing = not @is_playing}
      >
        <Icon name={if @is_playing { icons.pause } else { icons.play }}/>
      </button>
    </header>
    <Chart
      days={@days}
      on.choose={
        @is_playing = false
        desk.pick_date(date_of(desk.invoice_as_corrected.period().first + value))
      }
    />
    <div class="bays">
      for line in desk.invoice_as_corrected.storage key line.subject {
        if lot_of(line, desk.account.journal) is some(lot) {
          <Bay lot={lot} line={line} index={desk.day_index}/>
        }
      }
    </div>
    <p class="legend">
      <Swatch band={:free}/>"Free"
      for step in 0..max_steps { <Swatch band={:step(step)}/> }
      "Dearer with age"
    </p>
  </section>
}

// An unseen slider lies over the columns, so a drag, a tap or an arrow key picks the day.
view Chart(days: List<Occupancy>, on.choose: Int) {
  live busiest = days.map(day => day.pallets).max() else 0
  live period = desk.invoice_as_corrected.period()

  <div class="chart" style.--days={days.size}>
    for i, day in days key i {
      <div class="tower" class.chosen={i == desk.day_index}>
        for layer in day.layers key layer.band {
          <i
            data-band={band_name(layer.band)}
            style.height="{percent(layer.pallets, @busiest)}%"
          ></i>
        }
      </div>
    }
    <input
      type="range"
      aria-label="Day"
      aria-valuetext={long_day(@period.first + desk.day_index)}
      min="1"
      max={days.size}
      value={desk.day_index + 1}
      on.input={on.choose(value - 1)}
    />
  </div>
  <p class="axis">
    <span>{short_day(@period.first)}</span>
    <span>"Drag to pick a day · peak of {counted(@busiest, "pallet")}"</span>
    <span>{short_day(@period.last)}</span>
  </p>
}

// A lot's row keeps a place for each pallet that it had this month, so nothing jumps as days pass.
view Bay(lot: Lot, line: Line, index: Int) {
  charge = line.days.get(index) else return
  cartons = lot.cartons_on(line.period.first + index)
  per_pallet = lot.arrival.per_pallet
  places = line.days.map(it => it.quantity).max() else 0

  // The last pallets are the first to be emptied, so those are the ones to draw.
  first_drawn = max(0, charge.quantity - max_drawn)

  <div class="bay" class.vacant={cartons == 0}>
    <p>
      <span class="name"><strong>{lot.arrival.lot}</strong>" {lot.arrival.goods}"</span>
      <span class="holding">
        if cartons > 0 {
          "{counted(cartons, "carton")} · "
          if charge.band == :free { "free" } else { "{money(charge.rate)} a pallet" }
        } else if line.period.first + index < lot.arrived {
          "arrives {short_day(lot.arrived)}"
        } else {
          "all gone"
        }
      </span>
    </p>
    <div
      class="pallets"
      role="img"
      aria-label={counted(charge.quantity, "pallet")}
      data-band={band_name(charge.band)}
    >
      if first_drawn > 0 { <span class="more">"{first_drawn.with_commas()} +"</span> }
      for place in first_drawn..min(places, first_drawn + max_drawn) {
        <Pallet
          cartons={(cartons - place * per_pallet).clamp(0, per_pallet)}
          capacity={per_pallet}
        />
      }
    </div>
  </div>
}

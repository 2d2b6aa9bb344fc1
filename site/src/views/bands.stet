// Each band has one color wherever it's drawn, which style.css sets by `data-band`.
import ../rules/line { Band }

pub table band_name(band: Band) -> Literal {
  :free    => "free"
  :step(0) => "first"
  :step(1) => "second"
  :step(2) => "third"
  :step(_) => "fourth"
  :flat    => "flat"
}

pub view Swatch(band: Band) { <i class="swatch" data-band={band_name(band)}></i> }

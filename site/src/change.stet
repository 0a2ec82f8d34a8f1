// A gain or a loss of kilograms.
import locale
import ./comparison { Move }

pub fn signed(kg: Int) -> Text {
  if kg > 0 { "+{locale.number(kg)}" } else if kg < 0 { "−{locale.number(-kg)}" } else { "0" }
}

pub view Change(kg: Int, unit: Str = "") {
  <span class="change" class.gain={kg > 0} class.loss={kg < 0}>"{signed(kg)}{unit}"</span>
}

// A row of a list of facts.
pub view MoveFact(label: Str, kg: Move) {
  <div>
    <dt>{label}</dt>
    <dd>
      "{locale.number(kg.before)} → {locale.number(kg.after)} kg (" <Change kg={kg.change()}/> ")"
    </dd>
  </div>
}

// How much of a bar's full width to fill, to a tenth of a percent.
pub fn percent_of(kg: Int, longest: Int) -> F64 {
  if longest == 0 { 0.0 } else { F64(kg * 1_000 / longest) / 10.0 }
}

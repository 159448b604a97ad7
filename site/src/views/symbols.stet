// The icons for deeds and signs, and the figures that say what something does to the gauges.
import icons { Drawing }
import ../events { Deed, Sign }
import ../gauges { Effect }

pub table deed_icon(deed: Deed) -> Drawing {
  :valve   => icons.life_buoy
  :relay   => icons.shovel
  :clamp   => icons.wrench
  :oatmeal => icons.wheat
  :books   => icons.book_open
  :engine  => icons.cog
  :lunch   => icons.utensils
  :pumps   => icons.flame
  :well    => icons.paint_bucket
  :ration  => icons.scale
  :filters => icons.brush_cleaning
  :bell    => icons.bell
  :ice     => icons.snowflake
}

pub table sign_icon(sign: Sign) -> Drawing {
  :knocking  => icons.audio_lines
  :rust      => icons.droplet_off
  :flood     => icons.waves
  :eels      => icons.worm
  :fountain  => icons.sparkles
  :sweetness => icons.flower
  :brimming  => icons.cylinder
}

pub fn signed(amount: Int) -> Text {
  if amount < 0 { "−{-amount}" } else { "+{amount}" }
}

pub view Changes(effect: Effect) {
  <span class="changes">
    <Change amount={effect.water} gauge="water"/>
    <Change amount={effect.money} gauge="money"/>
    <Change amount={effect.goodwill} gauge="goodwill"/>
  </span>
}

view Change(amount: Int, gauge: Str) {
  if amount != 0 {
    <span class="change" class.loss={amount < 0}>"{signed(amount)} {gauge}"</span>
  }
}

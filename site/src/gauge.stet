// The capacity gauge: a dial whose whole sweep is one day's allowance.

// A lit part of the dial. `rank` chooses its color, and is none for a bid that's still sealed.
pub data Band { label: Text, messages: Int, rank: Int? }

// Three quarters of a circle. Each path along it has a length of 100, so distances are percentages.
const sweep: Literal = "M 75.15 244.85 A 120 120 0 1 1 244.85 244.85"
const rim: Literal = "M 57.47 262.53 A 145 145 0 1 1 262.53 262.53"

// The children are drawn in the middle of the dial.
pub view Gauge(allowance: Int, bands: List<Band>, children: view()) {
  live summary = bands.map(band => "{band.label}: {band.messages.with_commas()}").join(", ")

  <div class="gauge">
    <svg
      viewBox="0 0 320 292"
      role="img"
      aria-label="Room for {allowance.with_commas()} messages. {@summary}"
    >
      <path class="ticks" d={rim} pathLength="100"/>
      <path class="track" d={sweep}/>
      for i, band in bands key (band.rank, band.messages) {
        start = percent(bands[..i].sum(earlier => earlier.messages), allowance)
        length = percent(min(band.messages, allowance), allowance)
        <path
          class="band rank-{color_number(band.rank)}"
          d={sweep}
          pathLength="100"
          stroke-dasharray="{length.to_fixed(2)} 200"
          stroke-dashoffset="-{start.to_fixed(2)}"
          style.animation-delay="{start * 16.0}ms"
          style.animation-duration="{length * 16.0}ms"
          data-tip="{band.label}: {band.messages.with_commas()} messages"
        />
      }
      <path class="cells" d={sweep} pathLength="100"/>
      if allowance > 0 {
        <text x="78" y="284">"0"</text>
        <text x="242" y="284">{allowance.with_commas()}</text>
      }
    </svg>
    <div class="reading">children()</div>
  </div>
}

// A dot in the color of that rank's band.
pub view Swatch(rank: Int?) { <span class="swatch rank-{color_number(rank)}"></span> }

fn color_number(rank: Int?) -> Int {
  if rank is some(place) { (place - 1) % 7 + 1 } else { 0 }
}

fn percent(part: Int, whole: Int) -> F64 { 100.0 * F64(part) / F64(whole) }

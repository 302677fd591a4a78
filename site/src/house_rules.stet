import ./tie { shortest_tail }

pub view HouseRules() {
  <section class="house-rules" id="rules" aria-label="How to play">
    <h2>"How to get ahead, as a tie"</h2>
    <dl>
      <Rule title="Press to wrap">
        "You wrap wherever your end is swinging, over and under in turn, but never in the same place twice in a row."
      </Rule>
      <Rule title="Hold to tuck">
        "A tuck holds if your last three wraps were one side, the other side and then the center."
      </Rule>
      <Rule title="Mind your length">
        "Each wrap takes more cloth than the last, and you have to keep {shortest_tail} cm for the tuck."
      </Rule>
      <Rule title="Let him sleep">
        "He stirs at a repeated wrap or a tuck that slips. At the third stir he wakes, and the knot is lost."
      </Rule>
      <Rule title="Stay balanced">
        "Symmetry compares the cloth on your left with that on your right, so late wraps weigh the most."
      </Rule>
    </dl>
  </section>
}

view Rule(title: Str, children: view()) {
  <div><dt>{title}</dt><dd>children()</dd></div>
}

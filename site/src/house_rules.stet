import ./tie { shortest_tail }

pub view HouseRules() {
  <section class="house-rules" id="rules" aria-label="How to play">
    <h2>"How to get ahead, as a tie"</h2>
    <dl>
      <Rule title="Press to wrap">
        "You wrap wherever your end is swinging, over and under in turn, but never in the same place twice in a row."
      </Rule>
      <Rule title="Hold to tuck">
        "A tuck holds if your last three wraps were one side, the other side and then the center."
      </Rule>
      <Rule title="Mind your length">
        "Each wrap takes more cloth than the last, and you have to keep {shortest_tail} cm for the tuck."
      </Rule>
      <Rule title="Let him sleep">
        "He stirs at a repeated wrap or a tuck that slips. At the third stir he wakes, and the knot is lost."
      </Rule>
      <Rule title="Stay balanced">
        "Symmetry compares the cloth on your left with that on your right, so late wraps weigh the most."
      </Rule>
    </dl>
    <h3>"On an evening out"</h3>
    <dl>
      <Rule title="Please each guest">
        "Attend any occasion that you've won, in its own tie. Each guest wants a knot that meets the whole request and hasn't pleased anyone that evening. Any other costs only time, and is still collected."
      </Rule>
      <Rule title="Read the request">
        "It gives the number of wraps and a wish, or two from the opera on. Three stars take 70% symmetry, and four take 90%. If your sides are equal, neither has more cloth."
      </Rule>
      <Rule title="Meet the host">
        "The last guest is the host, who asks by name for the classic in the dress code. Offer any other knot, and the host spells it out. If the classic has already pleased someone that evening, the host makes an ordinary request."
      </Rule>
      <Rule title="Watch the clock">
        "It runs during each try, at half speed with Slow swing, and stops between tries. A tuck counts only if its ring closes with time left."
      </Rule>
      <Rule title="Last the night">
        "Stirs last all evening, even if you untie, and nobody will guide you. The third stir, the clock running out or leaving ends the evening with no medal."
      </Rule>
      <Rule title="Earn a medal">
        "Please the last guest with half the time left and no stir for gold, with a quarter left for silver, or with less for bronze. Six golds earn a closing story."
      </Rule>
    </dl>
  </section>
}

view Rule(title: Str, children: view()) {
  <div><dt>{title}</dt><dd>children()</dd></div>
}

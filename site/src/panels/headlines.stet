// The two figures that answer to the curve, each on the range that the bands allow.
import ../charts/plot { ratio }
import ../rules/curve { Curve }
import ../rules/findings { Finding, gini_index, poor_households }
import ../sheet/notices { left_out_text }
import ../sheet/numbers { gini_text, percent_from_ratio }
import ../work/figures
import ../work/saved

pub view Headlines(shown: Curve) {
  live gini = gini_index(shown)

  <div class="headlines">
    <section class="panel" id="gini">
      <h2>"Gini index"</h2>
      <p><strong>{gini_text(@gini.estimate)}</strong> <span class="muted">"your estimate"</span></p>
      <RangeBar
        finding={@gini}
        lowest={gini_text(@gini.lowest)}
        highest={gini_text(@gini.highest)}
      />
    </section>
    <section class="panel" id="poverty">
      <h2>"Households in poverty"</h2>
      if figures.poverty_line is some(line) {
        poor = poor_households(shown, line)
        rate = percent_from_ratio(poor.estimate, shown.survey.households)
        <p>
          <strong>{poor.estimate.with_commas()}</strong> <span class="muted">
            "{rate} under {saved.typed.money(line)}"
          </span>
        </p>
        <RangeBar
          finding={poor}
          lowest={poor.lowest.with_commas()}
          highest={poor.highest.with_commas()}
        />
      } else {
        <p class="muted">"To count them, give a poverty line below, such as 14,000."</p>
      }
    </section>
  </div>
}

pub view LeftOutWarning() {
  <div role="status">
    if not figures.left_out.is_empty() {
      <p class="alert warning">{left_out_text(figures.left_out)}</p>
    }
  </div>
}

view RangeBar(finding: Finding, lowest: Str, highest: Str) {
  live span = finding.highest - finding.lowest
  live position = if @span == 0 { 0.5 } else { ratio(finding.estimate - finding.lowest, @span) }

  <div class="track"><div class="marker" style.left="{100.0 * @position}%"></div></div>
  <dl>
    <div><dt>"Lowest"</dt> <dd>{lowest}</dd></div>
    <div><dt>"Highest"</dt> <dd>{highest}</dd></div>
  </dl>
}
